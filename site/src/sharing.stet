// Opens the links that puzzles are sent as.
import router
import widgets/toasts
import ./play
import ./rules/links { puzzle_in }
import ./rules/progress { most_puzzles }

// The code is taken out of the address at once. Otherwise a reload would open it again, even if the
// puzzle had been left or removed, and a second visit to the same link would go unheard.
task hear_links {
  restart on router.fragment()

  code = router.fragment()
  if code.is_empty() { return }
  router.replace(Href.on_this_site(router.url.cut('#').0) else "/")
  open_link(code)
}

pub fn open_link(code: Str) {
  puzzle =
    puzzle_in(code)?.playable() else return refuse("This link isn’t a puzzle that can be played.")
  if not play.add_puzzle(puzzle) {
    return refuse("You have {most_puzzles} puzzles. Remove one, and open this link again.")
  }

  play.open_puzzle(puzzle)
}

fn refuse(why: Str) { toasts.show(why, duration: 15s) }
