// The keyboard shortcuts, and the help that lists them.
import icons { Icon }
import widgets/dialog
import widgets/shortcuts { Command }
import ./hand
import ./options
import ./play
import ./rules/progress { most_puzzles }
import ./rules/workbench { Tool }
import ./shown

type Deed = hold(Tool) | turn | wave_map | undo | redo | help

const other_commands: List<Command<Deed>> = [
  Command { id: :hold(:lift), label: "Lift out", keys: "l" },
  Command { id: :turn, label: "Turn the jetty in hand", keys: "r" },
  Command { id: :wave_map, label: "Wave map", keys: "m" },
  Command { id: :undo, label: "Undo", keys: "mod+z" },
  Command { id: :redo, label: "Redo", keys: "mod+shift+z" },
  Command { id: :help, label: "How to play", keys: "?" },
]

live commands = hand.kinds.map(kind => Command {
  id: Deed.hold(:build(kind)),
  label: kind.label,
  keys: "{Int(kind) + 1}",
}) + other_commands

var listener = shortcuts.Listener()
var shows_help = false

pub fn hear(event: KeyEvent) {
  deed = @listener.press(event, @commands) else return

  // The keys for building would change free play behind the maker's back.
  if not shown.mode.has_tools and deed is not :wave_map | :help { return }
  match deed {
    :hold(tool) => hand.choose(tool)
    :turn => hand.turn()
    :wave_map => options.toggle_wave_map()
    :undo => play.undo()
    :redo => play.redo()
    :help => @shows_help = true
  }
}

pub view Help() {
  <button
    class="icon ghost"
    aria-label="How to play"
    data-tip="How to play"
    on.click={@shows_help = true}
  >
    <Icon name={icons.circle_question_mark}/>
  </button>
  if @shows_help {
    <dialog.Dialog class="help" aria-labelledby="help-title" on.close={@shows_help = false}>
      <header>
        <h2 id="help-title">"How to keep everyone happy"</h2>
        <button class="icon ghost" aria-label="Close" on.click={@shows_help = false}>
          <Icon name={icons.x}/>
        </button>
      </header>
      <Rules/>
      <h3>"Puzzles"</h3>
      <PuzzleRules/>
      <h3>"Keys"</h3>
      <p>
        "Tab to the bath, and move with the arrows. Enter places a piece, and Delete lifts one out."
        " In the maker, Enter loosens a piece or sticks it down."
      </p>
      <shortcuts.Sheet commands={@commands}/>
    </dialog.Dialog>
  }
}

view Rules() {
  <ul>
    <li>
      <b>"Quay"</b>
      " bounces waves back, and lets none through. Click to float a block in, or drag to lay a wall."
    </li>
    <li><b>"Sponge"</b>" soaks waves up. Boats can’t cross it."</li>
    <li>
      <b>"A jetty"</b>
      " makes a berth for one boat. Waves run under it. Click it with a jetty in hand to turn it."
    </li>
    <li>
      <b>"Lift out"</b>
      " puts a piece back in the toy box. While it’s in hand in a level or a puzzle, your own pieces"
      " are ringed, and those that are stuck down are gray."
    </li>
    <li>
      <b>"After every change,"</b>
      " the same 18 seconds of waves are run from still water."
      " A berth’s tag is its highest wave, in millimeters."
    </li>
    <li>
      <b>"Boats"</b>
      " choose in the order listed. Each takes the calmest free berth that it fits and can reach."
      " If one is shut out, the water that it can’t get to is hatched."
    </li>
    <li>
      <b>"Surfers"</b>
      " go to the roughest water past the buoys, and keep clear of the berths and each other."
    </li>
  </ul>
}

view PuzzleRules() {
  <ul>
    <li>
      <b>"Make a puzzle"</b>
      " from your harbor in free play. Name it, invite its guests, and move their cards into the"
      " order that they choose. Then press or drag to loosen the pieces that a friend must put in."
    </li>
    <li>
      <b>"Your answer"</b>
      " is the loose pieces, and their number is the par. It must please every guest, and the stuck"
      " pieces alone mustn’t. The toy box gets the loose jetties, and twice the loose quay and sponge."
    </li>
    <li>
      <b>"Copy link"</b>
      " to send it. The puzzles that you open are kept under Puzzles, up to {most_puzzles} of them."
    </li>
    <li>
      <b>"Beat that"</b>
      " appears once your best in a puzzle is under its par. It copies a link to the same puzzle and"
      " toy box, with your best as the par. Whoever beats that can send it back in turn."
    </li>
  </ul>
}
