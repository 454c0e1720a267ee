// The links that puzzles are sent as, and how they're opened and copied.
import browser
import router
import widgets/toasts
import ./making
import ./play
import ./rules/links { code_for, puzzle_in }
import ./rules/progress { most_puzzles }
import ./rules/puzzle { Playable }
import ./turns { take_turn }

const not_a_puzzle = "This link isn’t a puzzle that can be played."

// A page that's loaded by a link shows no other bath while that link waits its turn.
pub var is_arriving = not router.fragment().is_empty()

// The code is taken out of the address at once. Otherwise a reload would open it again, even if the
// puzzle had been left or removed, and a second visit to the same link would go unheard.
task hear_links {
  restart on router.fragment()

  code = router.fragment()
  if code.is_empty() { return }
  router.replace(Href.on_this_site(router.url.cut('#').0) else "/")
  follow_link(code)
}

// This outlasts the task, which starts again as the code leaves the address.
action follow_link(code: Text) {
  queue if running

  await open_link(code)
  @is_arriving = false
}

pub fn open_link(code: Str) {
  puzzle = playable_in(code) else return refuse(not_a_puzzle)
  await take_turn(() => add_and_show(puzzle))
}

fn add_and_show(puzzle: Playable) {
  if not play.add_puzzle(puzzle) {
    return refuse("You have {most_puzzles} puzzles. Remove one, and open this link again.")
  }

  show(puzzle)
}

// Unlike a link, this doesn't bring back a puzzle that another tab has just removed.
pub fn return_to(code: Str) { show(playable_in(code) else return refuse(not_a_puzzle)) }

fn show(puzzle: Playable) {
  making.close()
  play.open_puzzle(puzzle)
}

fn playable_in(code: Str) -> Playable? { puzzle_in(code)?.playable() }

fn refuse(why: Str) { toasts.show(why, duration: 15s) }

// The code that sends back the puzzle on show. If there's none, this says why.
pub fn code_to_beat(best: Int) -> Text? {
  claim never uses Storage

  puzzle = puzzle_in(play.level.id) else panic("only a puzzle is sent back")
  if play.progress.sent_back(puzzle) is some(harder) { return code_for(harder) }
  pieces = best.with_noun("piece", "pieces")
  refuse("Your best harbor wasn’t saved. Win with {pieces} again to send it.")
  none
}

live game_address = window.origin + router.url.cut('#').0

pub fn copy_link(code: Str) {
  if await Clipboard.write("{@game_address}#{code}") {
    toasts.show("Link copied.", kind: :success, duration: 3s)
  } else {
    toasts.show("This browser wouldn’t copy it. Select the link, and copy it yourself.")
  }
}

pub view LinkField(code: Str) {
  var field: HTMLInputElement? = none

  <input
    class="link-field"
    aria-label="Link"
    readonly
    value="{@game_address}#{code}"
    on.mount={@field = element}
    on.focus={if @field is some(field) { field.select() }}
  />
}
