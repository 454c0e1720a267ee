import random
import test_tabs { BoundingBox, BrowserTab, TestColor, css, wait }
import ./helpers { bath, color_at, link_to, look_of, open_game, open_with_saved, pieces_left }
import ./helpers { box_of, open_with, touch }
import ./rules/design { Design, mind_the_gap }
import ./rules/grid { Area }
import ./rules/levels { free_play, solutions, whole_fleet }
import ./rules/links { code_of, gap_code }
import ./rules/pieces { Piece, one }
import ./rules/progress { Progress }

with test_tabs

test "the first level's harbor is drawn, with waves rolling into it" {
  tab = open_game()
  wait(1s)
  expect [look_of(tab, 13, 1), look_of(tab, 14, 1), look_of(tab, 23, 4)]
    == ["quay", "water", "sponge"]
  before = color_at(tab, 9.5, 6.5)
  wait(500ms)
  expect color_at(tab, 9.5, 6.5) != before
}

test "on a phone the bath stands on end, and a finger builds where it touches" {
  tab = open_game()
  tab.resize(390, 800)
  width = tab.bounding_box(bath()).width
  tile = width / 14.5

  // This is column 16, from row 10 to row 8. Rows run from right to left.
  tab.finger_down(bath(), width - 11.75 * tile, 18.5 * tile)
  tab.finger_move(bath(), width - 9.75 * tile, 18.5 * tile)
  tab.finger_up()
  expect pieces_left(tab) == ["9 left"] and tab.is_visible("Next bath")
  tab.click("Free play")
  expect not tab.overflows_horizontally(css("html"))
}

test "random presses never break the page" {
  set_time_limit(3m)
  open_game().run_random_steps(30)
}

// The water, the toy box, the score, any way on and any notice are all on the first screen, and
// apart.
fn expect_playable(tab: BrowserTab, width: Int, height: Int) {
  water = box_of(tab, Area { x: 0, y: 0, width: 24, height: 12 })
  controls =
    tab.bounding_boxes(css(".tool, .history button, .score :is(h3, p, button, input), .toast"))
  boxes = [water] + controls
  top = tab.bounding_box(css("html")).y
  for i, box in boxes {
    expect 0.0 <= box.x < box.x + box.width <= F64(width)
    expect 0.0 <= box.y - top < box.y - top + box.height <= F64(height)
    expect not boxes[..i].any(other => other.overlaps(box))
  }

  // The bath keeps its shape, and tiles and buttons are large enough for a finger.
  canvas = tab.bounding_box(bath())
  expect (max(canvas.width, canvas.height) * 14.5 / 28.0 - min(canvas.width, canvas.height)).abs()
    < 1.0
  expect (canvas.width > canvas.height) == (width > height)
  if (width, height) is (844, 390) | (390, 800) {
    expect max(water.width, water.height) >= 24.0 * 20.0
  }

  expect tab.bounding_boxes(css(".toy-box button, .score button"))
    .all(box => min(box.width, box.height) >= 32.0)
  expect not tab.overflows_horizontally(css("html, .tool, .score"))

  // The score's panel holds all that it says, and is on the screen too.
  panel = tab.bounding_box(css(".score"))
  expect not panel.overlaps(water) and panel.y - top + panel.height <= F64(height)
  for box in tab.bounding_boxes(css(".score :is(h3, p, button, input)")) {
    expect panel.y <= box.y and box.y + box.height <= panel.y + panel.height
  }
}

test "a phone shows the water, the tools and the score together, and a win covers no tile" {
  set_time_limit(3m)
  (width, height) = each((844, 390), (390, 800))
  tab = open_game()
  tab.resize(width, height)
  tab.click("Free play")
  expect tab.count(css(".tool")) == 6 and tab.is_visible("5 of 6 happy")
  tab.point_at(bath(), 150.0, 150.0)
  tab.pointer_down()
  tab.pointer_up()
  wait(1s)
  expect tab.count(css(".toast")) == 1
  expect_playable(tab, width, height)

  tab.click("Dismiss")
  tab.click("1")
  canvas = tab.bounding_box(bath())
  for row in 8..=10 {
    tile = box_of(tab, Area { x: 16, y: row, width: 1, height: 1 })
    tab.point_at(
      bath(),
      tile.x + tile.width / 2.0 - canvas.x,
      tile.y + tile.height / 2.0 - canvas.y,
    )
    if row == 8 { tab.pointer_down() }
  }

  tab.pointer_up()
  wait(1s)
  expect tab.is_visible("Happy, and on par!") and tab.is_visible("Next bath")
  expect_playable(tab, width, height)

  // A win can come in the middle of a drag, so the bath mustn't move for it.
  expect tab.bounding_box(bath()) == canvas
}

test "every level fits a phone either way up, both won and not" {
  set_time_limit(3m)
  (width, height) = each((844, 390), (390, 800))
  var progress = Progress {}
  for i, level in levels {
    progress.harbors[level.id] =
      solutions.get(i) else (level.head_start + [one(:dinghy_jetty, 20, 9)])
  }

  tab = open_with(progress, has_touch: true)
  tab.resize(width, height)
  for i, level in levels {
    tab.click(css("[role=tab]:nth-child({i + 1})"))
    expect tab.count(css(".score.won")) == 1 and tab.is_visible("Next bath") != level.is_free_play()
    expect_playable(tab, width, height)
    canvas = tab.bounding_box(bath())

    // Upright, a long brief leaves a little less room for the tiles.
    least_tile = if width > height { 20.59 } else if i is 1 | 3 | 6 { 20.25 } else { 20.84 }
    expect max(canvas.width, canvas.height) >= 28.0 * least_tile
    tab.click("Start over")
    expect tab.has_text(css(".score h3"), " of {level.guests.size} happy")
    expect_playable(tab, width, height)
    expect tab.bounding_box(bath()) == canvas
  }
}

test "a puzzle with every tool and the widest name fits a phone, both won and not" {
  set_time_limit(3m)
  (width, height) = each((844, 390), (390, 800))
  answer = free_play.head_start + [one(:dinghy_jetty, 20, 9)]
  design = Design { rhythm: :steady, guests: whole_fleet, fixtures: [], answer }
  var progress = Progress {}
  progress.harbors[code_of("🦆".repeat(40), design)] = answer
  tab = open_with(progress, has_touch: true)
  tab.resize(width, height)
  for name in ["🦆".repeat(40), "W".repeat(40), "﷽".repeat(40)] {
    tab.visit(link_to(name, design: design))
    expect tab.count(css(".tool")) == 6
    expect tab.is_visible("Happy, and on par!") == name.starts_with("🦆")
    expect_playable(tab, width, height)
  }

  tab.tap("Puzzles")
  expect tab.count(css(".puzzles li")) == 3 and not tab.overflows_horizontally(css(".puzzles"))
}

test "on a phone a finger sends a puzzle back, and the water stays put" {
  set_time_limit(3m)
  (width, height) = each((844, 390), (390, 800))
  tab = open_with_saved("\{}", has_touch: true)
  tab.resize(width, height)
  tab.visit(link_to("Mind the gap"))
  canvas = tab.bounding_box(bath())
  for row in 8..=10 { touch(tab, 13, row) }
  tab.tap(css("#tool-dinghy_jetty"))
  touch(tab, 20, 9)
  tab.tap("Lift out")
  touch(tab, 13, 8)
  expect_playable(tab, width, height)
  tab.tap("Beat that")
  wait(1s)
  expect tab.copied() == tab.value("Link") and tab.bounding_box(bath()) == canvas
  expect_playable(tab, width, height)
}

test "Beat that fits a phone beside every tool, with its link or with why there's none" {
  set_time_limit(3m)
  (width, height) = each((844, 390), (390, 800))
  gap = mind_the_gap()
  design = Design { ..gap, fixtures: [], answer: gap.fixtures + gap.answer }
  code = code_of("W".repeat(40), design)
  var progress = Progress { last_level: code, puzzles: [code] }
  progress.harbors[code] = design.answer
  progress.fewest_pieces[code] = 58
  tab = open_with(progress, has_touch: true)
  tab.resize(width, height)
  tab.tap("Beat that")
  wait(1s)
  expect tab.count(css(".tool")) == 6 and tab.has_text(css(".toast"), "wasn’t saved")
  expect_playable(tab, width, height)

  tab.tap("Dismiss")
  tab.tap("Lift out")
  touch(tab, 13, 8)
  tab.tap("Beat that")
  wait(1s)
  expect tab.copied() == tab.value("Link")
  expect_playable(tab, width, height)
}

test "on a phone the maker shows all the water, which stays put whatever it has to say" {
  set_time_limit(3m)
  (width, height) = each((844, 390), (390, 800))
  var progress = Progress { last_level: free_play.id }
  progress.harbors[free_play.id] = free_play.head_start + [one(:dinghy_jetty, 20, 9)]
  tab = open_with(progress, has_touch: true)
  tab.resize(width, height)
  tab.tap("Make a puzzle")
  canvas = tab.bounding_box(bath())
  for name in ["", "x".repeat(99), "Mind the gap"] {
    tab.type("Name", name)
    expect_playable(tab, width, height)
    expect tab.bounding_box(bath()) == canvas
  }

  touch(tab, 20, 9)
  expect tab.is_visible("It’s ready to send!") and tab.bounding_box(bath()) == canvas
  expect_playable(tab, width, height)
  tab.tap("Try it")
  expect pieces_left(tab) == ["1 left"]
  touch(tab, 20, 9)
  expect tab.is_visible("Happy, and on par!")
  expect_playable(tab, width, height)
}

// A quay at (17, 7) wins level 8 with these.
const nearly_won: List<Piece> = [
  one(:quay, 7, 9), one(:quay, 7, 11), one(:quay, 8, 1), one(:quay, 8, 10), one(:quay, 9, 0),
  one(:sponge, 9, 7), one(:sponge, 12, 5), one(:sponge, 17, 8), one(:sponge, 18, 5),
  one(:dinghy_jetty, 18, 4, :east), one(:tug_jetty, 10, 9, :east),
  one(:dinghy_jetty, 20, 6, :south), one(:ferry_jetty, 22, 7, :north),
]

test "a short phone shows the water, the tools and the score wherever the game is" {
  set_time_limit(3m)
  (width, height) = each((375, 667), (390, 664), (360, 640), (320, 568), (640, 360), (568, 320))
  var progress = Progress {}
  progress.harbors["regatta"] = nearly_won
  tab = open_with(progress, has_touch: true)
  tab.resize(width, height)
  for i, _ in levels {
    tab.tap(css("[role=tab]:nth-child({i + 1})"))
    expect_playable(tab, width, height)
  }

  tab.tap("Make a puzzle")
  expect_playable(tab, width, height)
  tab.tap("8")
  touch(tab, 17, 7)
  expect tab.is_visible("Happy, and on par!")
  expect_playable(tab, width, height)

  tab.visit(link_to("Mind the gap"))
  expect_playable(tab, width, height)
  for row in 9..=10 { touch(tab, 13, row) }
  tab.tap(css("#tool-dinghy_jetty"))
  touch(tab, 20, 9)
  tab.tap("Beat that")
  wait(1s)
  expect tab.is_visible("Happy, and on par!") and tab.is_visible("Link copied.")
  expect_playable(tab, width, height)
}

// Tries phones from 320 by 568 up, either way up, and returns where the canvas is on each.
fn expect_playable_on_phones(tab: BrowserTab, seed: Int) -> List<BoundingBox> {
  var rng = random.new(seed)
  var phones: List<(Int, Int)> = [(320, 568), (320, 800), (360, 680), (390, 568)]
  for _ in 0..4 { phones.push((320 + rng.below(120), 568 + rng.below(380))) }
  var canvases = List<BoundingBox>()
  for (short, long) in phones {
    for (width, height) in [(short, long), (long, short)] {
      tab.resize(width, height)
      expect_playable(tab, width, height)
      canvases.push(tab.bounding_box(bath()))
    }
  }

  canvases
}

test "every level fits any phone, with its bath in one place whether it's won or not" {
  set_time_limit(3m)
  number = each(0..levels.size)
  var progress = Progress { last_level: levels[number].id }
  progress.harbors[levels[number].id] =
    solutions.get(number) else (free_play.head_start + [one(:dinghy_jetty, 20, 9)])
  tab = open_with(progress, has_touch: true)
  tab.click("Start over")
  canvases = expect_playable_on_phones(tab, number)
  tab.tap("Undo")
  expect tab.has_text(css(".score.won"), "Your best")
  expect expect_playable_on_phones(tab, number) == canvases
}

test "the maker fits any phone, with its bath in one place whatever it has to say" {
  set_time_limit(3m)
  var progress = Progress { last_level: free_play.id }
  progress.harbors[free_play.id] = free_play.head_start + [one(:dinghy_jetty, 20, 9)]
  tab = open_with(progress, has_touch: true)
  tab.tap("Make a puzzle")
  canvases = expect_playable_on_phones(tab, 10)
  for name in ["x".repeat(140), "Mind the gap"] {
    tab.type("Name", name)
    expect expect_playable_on_phones(tab, 10) == canvases
  }

  touch(tab, 20, 9)
  expect tab.is_visible("It’s ready to send!") and expect_playable_on_phones(tab, 10) == canvases
}

test "a puzzle with every tool fits any phone, beside Beat that, its link and its notices" {
  set_time_limit(3m)
  gap = mind_the_gap()
  design = Design { ..gap, fixtures: [], answer: gap.fixtures + gap.answer }
  code = code_of(each("W".repeat(40), "A"), design)
  var progress = Progress { last_level: code, puzzles: [code] }
  progress.harbors[code] = design.answer
  progress.fewest_pieces[code] = 58
  tab = open_with(progress, has_touch: true)
  tab.tap("Beat that")
  wait(1s)
  expect tab.count(css(".tool")) == 6 and tab.has_text(css(".toast"), "wasn’t saved")
  canvases = expect_playable_on_phones(tab, 11)

  tab.tap("Dismiss")
  tab.tap("Lift out")
  touch(tab, 13, 8)
  tab.tap("Beat that")
  wait(1s)
  expect tab.is_visible("Link copied.") and expect_playable_on_phones(tab, 11) == canvases
}

// The color of each piece, where neither a screw nor a ring is drawn. One fixture has a lighthouse,
// whose beam goes round all but its corners.
fn colors_of(tab: BrowserTab, pieces: [Piece]) -> List<TestColor> {
  wait(1s)
  canvas = tab.bounding_box(bath())
  pieces.map(piece => {
    tile = box_of(tab, piece.tile.square(1))
    inset = tile.width * if piece == one(:quay, 7, 8) { 0.88 } else { 0.72 }
    tab.color_at(bath(), tile.x + inset - canvas.x, tile.y + inset - canvas.y)
  })
}

test "Lift out grays every fixture and none of the player's pieces, until it's put down" {
  set_time_limit(3m)
  (width, height) = each((1280, 800), (844, 390), (390, 800))
  (gap, code) = (mind_the_gap(), gap_code)
  mine = gap.answer[1..]
  var progress = Progress { last_level: code, puzzles: [code] }
  progress.harbors[code] = mine
  tab = open_with(progress)
  tab.resize(width, height)
  wait(8s)
  (stuck_before, mine_before) = (colors_of(tab, gap.fixtures), colors_of(tab, mine))
  tab.click("Lift out")
  expect colors_of(tab, mine) == mine_before and stuck_before.size == 55
  for i, color in colors_of(tab, gap.fixtures) { expect color != stuck_before[i] and color.r < 170 }

  tab.click(css("#tool-quay"))
  expect colors_of(tab, gap.fixtures) == stuck_before
}
