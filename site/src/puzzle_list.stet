// The puzzles that were opened in this browser.
import icons { Icon }
import widgets/dialog
import ./play
import ./rules/links { puzzle_in }
import ./rules/progress { most_puzzles }
import ./rules/puzzle { Puzzle }
import ./score { MedalBadge }
import ./sharing { LinkField }
import ./turns { take_turn }

var shows_list = false

// A link may open a puzzle while the list is in the way.
task close_for_puzzle {
  restart on play.level.id

  if play.level.is_puzzle() { @shows_list = false }
}

pub view Puzzles() {
  <button
    class="puzzles-button"
    class.current={play.level.is_puzzle()}
    on.click={@shows_list = true}
  >
    <Icon name={icons.puzzle}/><span>"Puzzles"</span>
  </button>
  if @shows_list {
    <dialog.Dialog class="puzzles" aria-labelledby="puzzles-title" on.close={@shows_list = false}>
      <header>
        <h2 id="puzzles-title">"Your puzzles"</h2>
        <button class="icon ghost" aria-label="Close" on.click={@shows_list = false}>
          <Icon name={icons.x}/>
        </button>
      </header>
      <PuzzleList/>
    </dialog.Dialog>
  }
}

view PuzzleList() {
  live codes = play.progress.puzzles

  <ul class="list" aria-label="Puzzles" tabindex="-1">
    for code in @codes key code {
      if puzzle_in(code) is some(puzzle) { <PuzzleRow puzzle={puzzle}/> }
    }
  </ul>
  <p class="muted">
    if @codes.is_empty() {
      "There are none yet. Open a friend’s link, or make a puzzle in free play."
    } else {
      "{@codes.size} of {most_puzzles} kept."
    }
  </p>
}

view PuzzleRow(puzzle: Puzzle) {
  var shows_link = false
  live level = puzzle.level()

  <li>
    <button
      class="plain open"
      aria-current={@level.id == play.level.id}
      on.click={
        @shows_list = false
        sharing.return_to(@level.id)
      }
    >
      <bdi class="name">{puzzle.name}</bdi>
      <small>"Par {puzzle.design.par()}"</small>
    </button>
    <MedalBadge medal={play.progress.medal_in(@level)}/>
    <button
      class="small copy"
      on.click={
        @shows_link = true
        await sharing.copy_link(@level.id)
      }
    >
      "Copy link"
    </button>
    <button class="small remove" on.click={await ask_to_remove(puzzle)}>"Remove"</button>
    if @shows_link { <LinkField code={@level.id}/> }
  </li>
}

fn ask_to_remove(puzzle: Puzzle) {
  is_sure = await dialog.confirm(
    "Remove “{puzzle.name}”?",
    detail: "Its harbor and your best go with it. Only its link can bring the puzzle back.",
    accept: "Remove it",
    decline: "Keep it",
    is_destructive: true,
  )
  if is_sure { await take_turn(() => play.remove_puzzle(puzzle)) }
}
