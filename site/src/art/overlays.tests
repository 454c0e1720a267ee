import test_tabs { BrowserTab, TestColor, wait }
import ../helpers { bath, color_at, left_in, open_game, open_with, point_at, progress_in, stroke }
import ../rules/fair_play { random_harbor }
import ../rules/levels { free_play, levels }
import ../rules/progress { Progress }
import ../rules/verdict { judge }

// At this size a tile is just 30 pixels, so a number is drawn alike wherever it is.
fn open_map(tab: BrowserTab) {
  tab.resize(1182, 800)
  expect tab.bounding_box(bath()).width == 840.0
  tab.click("Wave map")
}

// Which of some pixels in the lower part of a tile have the color of its number. That's white on
// rough water, and dark on calm.
fn digits_at(tab: BrowserTab, x: Int, y: Int, waves: Int) -> List<Bool> {
  List.filled_by(36, i => {
    color =
      color_at(tab, F64(x) + F64(7 + i % 9 * 2) / 30.0 + 0.01, F64(y) + F64(18 + i / 9 * 2) / 30.0)
    if waves < 30 { color.g < 110 } else { color.g > 190 }
  })
}

test "the numbers under the toys and their tags can be read" with test_tabs {
  set_time_limit(3m)
  waves = judge(Progress {}.harbor_in(free_play), :steady, free_play.guests).waves

  // Each tile, its number, and a tile where that number is in the clear as the toys set out.
  readings = [
    (11, 0, 67, 11, 0), (8, 5, 104, 8, 5), (19, 2, 8, 21, 1), (13, 1, 16, 12, 2), (7, 4, 42, 10, 1),
    (14, 2, 8, 21, 1), (15, 2, 8, 21, 1), (16, 2, 9, 17, 4),
    (14, 3, 9, 17, 4), (15, 3, 8, 21, 1), (16, 3, 7, 21, 2),
    (14, 4, 9, 17, 4), (15, 4, 9, 17, 4), (16, 4, 10, 19, 4),
  ]

  tab = open_game()
  open_map(tab)
  tab.click("Free play")
  wait(250ms)
  clear = readings.map(((_, _, number, x, y)) => digits_at(tab, x, y, number))
  wait(7s)
  for i, (x, y, number, _, _) in readings {
    expect waves.at(Tile { x, y }) == number and clear[i].has(true)
    expect (x, y, digits_at(tab, x, y, number)) == (x, y, clear[i])
  }

  // The Duchess, Tuck, Pip, Minnow at anchor, Kai and Luna each have a frame of their own paint.
  for i, (x, y) in [(14, 2), (15, 9), (19, 2), (5, 7), (8, 5), (11, 0)] {
    paint = channels(free_play.guests[i].paint)
    expect [(0.22, 0.01), (0.78, 0.01), (0.02, 0.22)].any(((across, down)) => {
      color = color_at(tab, F64(x) + across, F64(y) + down)
      [color.r, color.g, color.b] == paint
    })
  }
}

fn channels(hex: Str) -> List<Int> {
  [1, 3, 5].map(at => hex[at..at + 2].parse_digits(16) else panic("not a color"))
}

// Whether a color is that of a tile, or its digits, or a blend of the two at a digit's edge.
fn is_part_of_number(color: TestColor, waves: Int) -> Bool {
  (ground, digit) =
    (channels(heat_color(waves)), channels(if waves < 30 { ink } else { "#ffffff" }))
  List.filled_by(21, i => i).any(share => {
    [0, 1, 2].all(i => {
      ([color.r, color.g, color.b][i] - (ground[i] * (20 - share) + digit[i] * share) / 20).abs()
        <= 8
    })
  })
}

// Looks along the numbers on all the water as the toys set out, sail and settle, with a piece in
// hand.
fn expect_clear_numbers(tab: BrowserTab, verdict: Verdict) {
  water =
    all_tiles().filter(tile => tile.x >= first_open_column and verdict.ground.at(tile) == :water)
  var first = Map<(Tile, Int), TestColor>()
  for pause in [250ms, 750ms, 6s] {
    wait(pause)
    var hidden = List<Tile>()
    for tile in water {
      for i, (x, y) in [(0.3, 0.68), (0.5, 0.77), (0.7, 0.86)] {
        color = color_at(tab, F64(tile.x) + x, F64(tile.y) + y)
        is_steady = first.get_or_insert((tile, i), color) == color
        if not is_steady or not is_part_of_number(color, verdict.waves.at(tile)) {
          hidden.push(tile)
        }
      }
    }

    expect hidden == []
    point_at(tab, water[water.size - 1].x, water[water.size - 1].y)
  }
}

test "nothing is ever drawn over a number on the map, in any harbor" with test_tabs {
  set_time_limit(3m)
  progress = left_in(free_play, random_harbor(each(1, 2, 3)).pieces())
  tab = open_with(progress)
  tab.click("Moving water")
  open_map(tab)
  expect_clear_numbers(tab, judge(progress.harbor_in(free_play), :steady, free_play.guests))
}

test "the bubbles of a win don't hide the map's numbers" with test_tabs {
  set_time_limit(3m)
  tab = open_game()
  tab.click("Moving water")
  open_map(tab)
  wait(500ms)
  stroke(tab, [(16, 8), (16, 10)])
  expect tab.is_visible("Next bath")
  won = progress_in(tab).harbor_in(levels[0])
  expect_clear_numbers(tab, judge(won, :steady, levels[0].guests))
}
