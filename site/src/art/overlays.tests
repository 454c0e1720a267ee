import test_tabs { BrowserTab, wait }
import ../helpers { bath, color_at, open_game }
import ../rules/levels { levels }
import ../rules/progress { Progress }
import ../rules/verdict { judge }

// At this size a tile is just 30 pixels, so a number is drawn alike wherever it is.
fn open_map(tab: BrowserTab) {
  tab.resize(1182, 800)
  expect tab.bounding_box(bath()).width == 840.0
  tab.click("Wave map")
}

// Which of some pixels in the lower part of a tile have the color of its number. That's white on
// rough water, and dark on calm.
fn digits_at(tab: BrowserTab, x: Int, y: Int, waves: Int) -> List<Bool> {
  List.filled_by(36, i => {
    color =
      color_at(tab, F64(x) + F64(7 + i % 9 * 2) / 30.0 + 0.01, F64(y) + F64(18 + i / 9 * 2) / 30.0)
    if waves < 30 { color.g < 110 } else { color.g > 190 }
  })
}

test "the numbers under the toys and their tags can be read" with test_tabs {
  set_time_limit(3m)
  waves = judge(Progress {}.harbor_in(levels[8]), :steady, levels[8].guests).waves

  // Each tile, its number, and a tile where that number is in the clear as the toys set out.
  readings = [
    (11, 0, 67, 11, 0), (8, 5, 104, 8, 5), (19, 2, 8, 21, 1), (13, 1, 16, 12, 2), (7, 4, 42, 10, 1),
    (14, 2, 8, 21, 1), (15, 2, 8, 21, 1), (16, 2, 9, 17, 4),
    (14, 3, 9, 17, 4), (15, 3, 8, 21, 1), (16, 3, 7, 21, 2),
    (14, 4, 9, 17, 4), (15, 4, 9, 17, 4), (16, 4, 10, 19, 4),
  ]

  tab = open_game()
  open_map(tab)
  tab.click("Free play")
  wait(250ms)
  clear = readings.map(((_, _, number, x, y)) => digits_at(tab, x, y, number))
  wait(7s)
  for i, (x, y, number, _, _) in readings {
    expect waves.at(Tile { x, y }) == number and clear[i].has(true)
    expect (x, y, digits_at(tab, x, y, number)) == (x, y, clear[i])
  }
}
