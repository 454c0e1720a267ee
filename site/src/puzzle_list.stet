// The puzzles that were opened in this browser.
import icons { Icon }
import widgets/dialog
import ./play
import ./rules/levels { Level }
import ./rules/links { puzzle_in }
import ./rules/progress { most_puzzles }
import ./score { MedalBadge }
import ./sharing { LinkField }

var shows_list = false

// A link may open a puzzle while the list is in the way.
task close_for_puzzle {
  restart on play.level.id

  if play.level.is_puzzle() { @shows_list = false }
}

pub view Puzzles() {
  <button
    class="puzzles-button"
    class.current={play.level.is_puzzle()}
    on.click={@shows_list = true}
  >
    <Icon name={icons.puzzle}/><span>"Puzzles"</span>
  </button>
  if @shows_list {
    <dialog.Dialog class="puzzles" aria-labelledby="puzzles-title" on.close={@shows_list = false}>
      <header>
        <h2 id="puzzles-title">"Your puzzles"</h2>
        <button class="icon ghost" aria-label="Close" on.click={@shows_list = false}>
          <Icon name={icons.x}/>
        </button>
      </header>
      <PuzzleList/>
    </dialog.Dialog>
  }
}

view PuzzleList() {
  live puzzles = play.progress.puzzles.filter_map(code => puzzle_in(code)?.level())

  <ul class="list" aria-label="Puzzles" tabindex="-1">
    for puzzle in @puzzles key puzzle.id { <PuzzleRow puzzle={puzzle}/> }
  </ul>
  <p class="muted">
    if @puzzles.is_empty() {
      "There are none yet. Open a friend’s link, or make a puzzle in free play."
    } else {
      "{@puzzles.size} of {most_puzzles} kept."
    }
  </p>
}

view PuzzleRow(puzzle: Level) {
  var shows_link = false

  <li>
    <button
      class="plain open"
      aria-current={puzzle.id == play.level.id}
      on.click={
        @shows_list = false
        sharing.return_to(puzzle.id)
      }
    >
      <bdi class="name">{puzzle.title}</bdi>
      if puzzle.par is some(par) { <small>"Par {par}"</small> }
    </button>
    <MedalBadge medal={play.progress.medal_in(puzzle)}/>
    <button
      class="small copy"
      on.click={
        @shows_link = true
        await sharing.copy_link(puzzle.id)
      }
    >
      "Copy link"
    </button>
    <button class="small remove" on.click={await ask_to_remove(puzzle)}>"Remove"</button>
    if @shows_link { <LinkField code={puzzle.id}/> }
  </li>
}

fn ask_to_remove(puzzle: Level) {
  claim before play.remove_puzzle(_) { dialog.confirm returned true }

  is_sure = await dialog.confirm(
    "Remove “{puzzle.title}”?",
    detail: "Its harbor and your best go with it. Only its link can bring the puzzle back.",
    accept: "Remove it",
    decline: "Keep it",
    is_destructive: true,
  )
  if is_sure { play.remove_puzzle(puzzle) }
}
