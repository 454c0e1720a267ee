// That the game fits a phone, either way up. It's played on two usual screens, and measured on
// many.
import random
import test_tabs { BoundingBox, BrowserTab, css, wait }
import ./helpers {
  bath, box_of, left_in, link_to, open_game, open_with, pieces_left, stroke, touch,
}
import ./rules/design { Design, mind_the_gap }
import ./rules/grid { Area }
import ./rules/levels { free_play, levels, solutions, whole_fleet }
import ./rules/links { code_of }
import ./rules/pieces { one }
import ./rules/progress { Progress }

with test_tabs

// A width and a height.
type Screen = (Int, Int)

const upright: Screen = (390, 800)
const on_its_side: Screen = (844, 390)

const winning_port = free_play.head_start + [one(:dinghy_jetty, 20, 9)]

fn open_phone(screen: Screen, progress: Progress) -> BrowserTab {
  tab = open_with(progress, has_touch: true)
  tab.resize(screen.0, screen.1)
  tab
}

// The water, the toy box, the score, any way on and any notice are all on the first screen, and
// apart.
fn expect_playable(tab: BrowserTab, screen: Screen) {
  (width, height) = screen
  water = box_of(tab, Area { x: 0, y: 0, width: 24, height: 12 })
  controls =
    tab.bounding_boxes(css(".tool, .history button, .score :is(h3, p, button, input), .toast"))
  boxes = [water] + controls
  top = tab.bounding_box(css("html")).y
  for i, box in boxes {
    expect 0.0 <= box.x < box.x + box.width <= F64(width)
    expect 0.0 <= box.y - top < box.y - top + box.height <= F64(height)
    expect not boxes[..i].any(other => other.overlaps(box))
  }

  // The bath keeps its shape, and tiles and buttons are large enough for a finger.
  canvas = tab.bounding_box(bath())
  expect (max(canvas.width, canvas.height) * 14.5 / 28.0 - min(canvas.width, canvas.height)).abs()
    < 1.0
  expect (canvas.width > canvas.height) == (width > height)
  if screen == upright or screen == on_its_side {
    expect max(water.width, water.height) >= 24.0 * 20.0
  }

  expect tab.bounding_boxes(css(".toy-box button, .score button"))
    .all(box => min(box.width, box.height) >= 32.0)
  expect not tab.overflows_horizontally(css("html, .tool, .score"))

  // The score's panel holds all that it says, and is on the screen too.
  panel = tab.bounding_box(css(".score"))
  expect not panel.overlaps(water) and panel.y - top + panel.height <= F64(height)
  for box in tab.bounding_boxes(css(".score :is(h3, p, button, input)")) {
    expect panel.y <= box.y and box.y + box.height <= panel.y + panel.height
  }
}

// Tries phones from 320 by 568 up, held the same way as `usual`. Then it tries that one turned
// round, and turns it back. Returns where the canvas is on each.
fn expect_playable_on_any(tab: BrowserTab, usual: Screen, seed: Int) -> List<BoundingBox> {
  var rng = random.new(seed)
  var phones: List<Screen> = [(320, 568), (320, 800), (360, 680), (390, 568)]
  for _ in 0..4 { phones.push((320 + rng.below(120), 568 + rng.below(380))) }
  if usual == on_its_side { phones = phones.map(turned) }
  (phones + [turned(usual), usual]).map(screen => {
    tab.resize(screen.0, screen.1)
    expect_playable(tab, screen)
    tab.bounding_box(bath())
  })
}

fn turned(screen: Screen) -> Screen { (screen.1, screen.0) }

test "on a phone the bath stands on end, and a finger builds where it touches" {
  tab = open_game()
  tab.resize(390, 800)
  width = tab.bounding_box(bath()).width
  tile = width / 14.5

  // This is column 16, from row 10 to row 8. Rows run from right to left.
  tab.finger_down(bath(), width - 11.75 * tile, 18.5 * tile)
  tab.finger_move(bath(), width - 9.75 * tile, 18.5 * tile)
  tab.finger_up()
  expect pieces_left(tab) == ["9 left"] and tab.is_visible("Next bath")
  tab.click("Free play")
  expect not tab.overflows_horizontally(css("html"))
}

test "a phone shows the water, the tools and the score together, and a win covers no tile" {
  set_time_limit(3m)
  screen = each(on_its_side, upright)
  tab = open_game()
  tab.resize(screen.0, screen.1)
  tab.click("Free play")
  expect tab.count(css(".tool")) == 6 and tab.is_visible("5 of 6 happy")
  tab.point_at(bath(), 150.0, 150.0)
  tab.pointer_down()
  tab.pointer_up()
  wait(1s)
  expect tab.count(css(".toast")) == 1
  expect_playable(tab, screen)

  tab.click("Dismiss")
  tab.click("1")
  canvas = tab.bounding_box(bath())
  stroke(tab, [(16, 8), (16, 9), (16, 10)])
  wait(1s)
  expect tab.is_visible("Happy, and on par!") and tab.is_visible("Next bath")
  expect_playable(tab, screen)

  // A win can come in the middle of a drag, so the bath mustn't move for it.
  expect tab.bounding_box(bath()) == canvas
}

test "every level fits any phone, with its bath in one place whether it's won or not" {
  set_time_limit(3m)
  (screen, number) = (each(on_its_side, upright), each(0..levels.size))
  level = levels[number]
  var progress = Progress {}
  progress.harbors[level.id] = solutions.get(number) else winning_port
  tab = open_phone(screen, progress)
  tab.click(css("[role=tab]:nth-child({number + 1})"))
  expect tab.count(css(".score.won")) == 1 and tab.is_visible("Next bath") != level.is_free_play()
  expect_playable(tab, screen)

  // Upright, a long brief leaves a little less room for the tiles.
  canvas = tab.bounding_box(bath())
  least_tile = if screen != upright { 20.59 } else if number is 1 | 3 | 6 { 20.25 } else { 20.84 }
  expect max(canvas.width, canvas.height) >= 28.0 * least_tile

  tab.click("Start over")
  expect tab.has_text(css(".score h3"), " of {level.guests.size} happy")
  expect tab.bounding_box(bath()) == canvas
  canvases = expect_playable_on_any(tab, screen, number)
  tab.tap("Undo")
  expect tab.has_text(css(".score.won"), "Your best")
  expect expect_playable_on_any(tab, screen, number) == canvases
}

test "the maker fits any phone, with its bath in one place whatever it has to say" {
  set_time_limit(3m)
  screen = each(on_its_side, upright)
  tab = open_phone(screen, left_in(free_play, winning_port))
  tab.tap("Make a puzzle")
  canvases = expect_playable_on_any(tab, screen, 10)
  for name in ["x".repeat(99), "x".repeat(140), "Mind the gap"] {
    tab.type("Name", name)
    expect expect_playable_on_any(tab, screen, 10) == canvases
  }

  touch(tab, 20, 9)
  expect tab.is_visible("It’s ready to send!")
  expect expect_playable_on_any(tab, screen, 10) == canvases
  tab.tap("Try it")
  expect pieces_left(tab) == ["1 left"]
  touch(tab, 20, 9)
  expect tab.is_visible("Happy, and on par!")
  expect_playable(tab, screen)
}

test "a puzzle with every tool fits any phone, beside Beat that, its link and its notices" {
  set_time_limit(3m)
  (screen, gap) = (each(on_its_side, upright), mind_the_gap())
  design = Design { ..gap, fixtures: [], answer: gap.fixtures + gap.answer }
  code = code_of(each("W".repeat(40), "A"), design)
  var progress = Progress { last_level: code, puzzles: [code] }
  progress.harbors[code] = design.answer
  progress.fewest_pieces[code] = 58
  tab = open_phone(screen, progress)
  tab.tap("Beat that")
  wait(1s)
  expect tab.count(css(".tool")) == 6 and tab.has_text(css(".toast"), "wasn’t saved")
  canvases = expect_playable_on_any(tab, screen, 11)

  tab.tap("Dismiss")
  tab.tap("Lift out")
  touch(tab, 13, 8)
  tab.tap("Beat that")
  wait(1s)
  expect tab.is_visible("Link copied.") and tab.copied() == tab.value("Link")
  expect expect_playable_on_any(tab, screen, 11) == canvases
}

test "a puzzle with every tool and the widest name fits a phone, both won and not" {
  set_time_limit(3m)
  screen = each(on_its_side, upright)
  design = Design { rhythm: :steady, guests: whole_fleet, fixtures: [], answer: winning_port }
  var progress = Progress {}
  progress.harbors[code_of("🦆".repeat(40), design)] = winning_port
  tab = open_phone(screen, progress)
  for name in ["🦆".repeat(40), "W".repeat(40), "﷽".repeat(40)] {
    tab.visit(link_to(name, design: design))
    expect tab.count(css(".tool")) == 6
    expect tab.is_visible("Happy, and on par!") == name.starts_with("🦆")
    expect_playable(tab, screen)
  }

  tab.tap("Puzzles")
  expect tab.count(css(".puzzles li")) == 3 and not tab.overflows_horizontally(css(".puzzles"))
}

test "on a phone a finger sends a puzzle back, and the water stays put" {
  set_time_limit(3m)
  screen = each(on_its_side, upright)
  tab = open_phone(screen, Progress {})
  tab.visit(link_to("Mind the gap"))
  canvas = tab.bounding_box(bath())
  for row in 8..=10 { touch(tab, 13, row) }
  tab.tap(css("#tool-dinghy_jetty"))
  touch(tab, 20, 9)
  tab.tap("Lift out")
  touch(tab, 13, 8)
  expect_playable(tab, screen)
  tab.tap("Beat that")
  wait(1s)
  expect tab.copied() == tab.value("Link") and tab.bounding_box(bath()) == canvas
  expect_playable(tab, screen)
}

test "a short phone shows the water, the tools and the score wherever the game is" {
  set_time_limit(3m)
  screen = each((375, 667), (390, 664), (360, 640), (320, 568), (640, 360), (568, 320))
  var progress = Progress {}
  progress.harbors["regatta"] = solutions[7].filter(piece => piece != one(:quay, 17, 7))
  tab = open_phone(screen, progress)
  for i, _ in levels {
    tab.tap(css("[role=tab]:nth-child({i + 1})"))
    expect_playable(tab, screen)
  }

  tab.tap("Make a puzzle")
  expect_playable(tab, screen)
  tab.tap("8")
  touch(tab, 17, 7)
  expect tab.is_visible("Happy, and on par!")
  expect_playable(tab, screen)

  tab.visit(link_to("Mind the gap"))
  expect_playable(tab, screen)
  for row in 9..=10 { touch(tab, 13, row) }
  tab.tap(css("#tool-dinghy_jetty"))
  touch(tab, 20, 9)
  tab.tap("Beat that")
  wait(1s)
  expect tab.is_visible("Happy, and on par!") and tab.is_visible("Link copied.")
  expect_playable(tab, screen)
}
