import test_tabs { BrowserTab, TestColor, css, wait }
import ./helpers { bath, box_of, color_at, look_of, open_game, open_with }
import ./rules/design { mind_the_gap }
import ./rules/links { gap_code }
import ./rules/pieces { Piece, one }
import ./rules/progress { Progress }

with test_tabs

test "the first level's harbor is drawn, with waves rolling into it" {
  tab = open_game()
  wait(1s)
  expect [look_of(tab, 13, 1), look_of(tab, 14, 1), look_of(tab, 23, 4)]
    == ["quay", "water", "sponge"]
  before = color_at(tab, 9.5, 6.5)
  wait(500ms)
  expect color_at(tab, 9.5, 6.5) != before
}

test "random presses never break the page" {
  set_time_limit(3m)
  open_game().run_random_steps(30)
}

// The color of each piece, where neither a screw nor a ring is drawn. One fixture has a lighthouse,
// whose beam goes round all but its corners.
fn colors_of(tab: BrowserTab, pieces: [Piece]) -> List<TestColor> {
  wait(1s)
  canvas = tab.bounding_box(bath())
  pieces.map(piece => {
    tile = box_of(tab, piece.tile.square(1))
    inset = tile.width * if piece == one(:quay, 7, 8) { 0.88 } else { 0.72 }
    tab.color_at(bath(), tile.x + inset - canvas.x, tile.y + inset - canvas.y)
  })
}

test "Lift out grays every fixture and none of the player's pieces, until it's put down" {
  set_time_limit(3m)
  (width, height) = each((1280, 800), (844, 390), (390, 800))
  (gap, code) = (mind_the_gap(), gap_code)
  mine = gap.answer[1..]
  var progress = Progress { last_level: code, puzzles: [code] }
  progress.harbors[code] = mine
  tab = open_with(progress)
  tab.resize(width, height)
  wait(8s)
  (stuck_before, mine_before) = (colors_of(tab, gap.fixtures), colors_of(tab, mine))
  tab.click("Lift out")
  expect colors_of(tab, mine) == mine_before and stuck_before.size == 55
  for i, color in colors_of(tab, gap.fixtures) { expect color != stuck_before[i] and color.r < 170 }

  tab.click(css("#tool-quay"))
  expect colors_of(tab, gap.fixtures) == stuck_before
}
