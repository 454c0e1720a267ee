import random
import test_tabs { BrowserTab, css, wait }
import ./helpers { bath, look_of, open_game, pieces_left, point_at, stroke }
import ./helpers { finger_on, open_with_saved, progress_in, saved_text, score, slide_to, touch }

with test_tabs

test "a drag lays a wall, which is undone and redone as one" {
  tab = open_game()
  expect tab.is_disabled("Undo") and tab.is_disabled("Start over")
  stroke(tab, [(10, 0), (10, 3)])
  tab.hover(css("h1"))
  wait(1s)
  expect [0, 1, 2, 4].map(y => look_of(tab, 10, y)) == ["quay", "quay", "quay", "water"]
  expect pieces_left(tab) == ["8 left"]
  tab.click("Undo")
  wait(500ms)
  expect pieces_left(tab) == ["12 left"] and look_of(tab, 10, 1) == "water"
  tab.click("Redo")
  tab.click("Start over")
  expect pieces_left(tab) == ["12 left"]
  tab.click("Undo")
  expect pieces_left(tab) == ["8 left"]
}

test "pieces are lifted out by the tool, or by a right click" {
  tab = open_game()
  stroke(tab, [(10, 0), (10, 3)])
  tab.right_click(bath())
  expect pieces_left(tab) == ["9 left"]
  tab.click("Lift out")
  stroke(tab, [(10, 0), (10, 1)])
  expect pieces_left(tab) == ["11 left"]
  stroke(tab, [(13, 1)])
  expect tab.is_visible("That one is stuck to the bath.")
}

test "a piece that can't be placed says why" {
  tab = open_game()
  stroke(tab, [(6, 3)])
  expect tab.is_visible("That’s open water. Build on the other side of the buoys.")
  stroke(tab, [(7, 0), (7, 11)])
  stroke(tab, [(9, 3)])
  expect tab.is_visible("You’ve used all of those. Lift one out to move it.")
  expect pieces_left(tab) == ["0 left"]
}

test "a jetty with no room says why, and leaves nothing to undo" {
  tab = open_game()
  tab.click("8")
  tab.click(css("#tool-ferry_jetty"))
  stroke(tab, [(23, 11)])
  expect tab.is_visible("That would stick out over the side of the bath.")
  expect tab.is_disabled("Undo")
  for tool in ["quay", "dinghy_jetty"] {
    tab.click(css("#tool-{tool}"))
    stroke(tab, [(15, 5)])
  }

  expect tab.is_visible("There’s no room. Every berth has to stay clear.")
  expect score(tab)[1].starts_with("1 piece used.")
  tab.click("Undo")
  expect score(tab)[1].starts_with("0 pieces used.") and tab.is_disabled("Undo")
}

test "a jetty that would fit if there were one left doesn't blame the place" {
  tab = open_game()
  tab.click("3")
  tab.click(css("#tool-tug_jetty"))
  stroke(tab, [(20, 5)])

  // Its berth would be in the open water as it's held, but not once it had turned to fit.
  stroke(tab, [(8, 5)])
  expect tab.is_visible("You’ve used all of those. Lift one out to move it.")
}

test "a drag lays nothing while it runs along the rim" {
  tab = open_game()
  stroke(tab, [(8, 0), (8, -1), (11, -1), (11, 0)])
  point_at(tab, 11, 5)
  expect pieces_left(tab) == ["10 left"]
}

test "a quick drag over the rim lays its wall right up to the side" {
  tab = open_game()
  stroke(tab, [(10, 0), (10, 6), (10, 12)])
  expect pieces_left(tab) == ["0 left"]
}

// The corners of a drag along rows and columns. It starts in the harbor, and about half of its legs
// end over the rim.
fn random_corners(edit rng: random.Rng) -> List<(Int, Int)> {
  var (x, y) = (7 + rng.below(17), rng.below(12))
  var corners: List<(Int, Int)> = [(x, y)]
  for leg in 0..5 {
    if leg % 2 == 0 {
      y = [-1, 12, rng.below(12)][rng.below(3)]
    } else {
      x = [25, 7 + rng.below(17)][rng.below(2)]
    }

    corners.push((x, y))
  }

  corners
}

fn tiles_crossed(corners: [(Int, Int)]) -> List<(Int, Int)> {
  var tiles = Set<(Int, Int)>()
  for leg in 1..corners.size {
    (from, to) = (corners[leg - 1], corners[leg])
    for x in min(from.0, to.0)..=max(from.0, to.0) {
      for y in min(from.1, to.1)..=max(from.1, to.1) {
        if x < 24 and 0 <= y < 12 { tiles.add((x, y)) }
      }
    }
  }

  tiles.keys().sorted()
}

fn tiles_built_on(tab: BrowserTab) -> List<(Int, Int)> {
  (progress_in(tab).harbors.get("free-play") else panic("nothing was saved"))
    .map(piece => (Int(piece.tile.x), Int(piece.tile.y)))
    .sorted()
}

test "a drag builds on just the tiles that it crosses, and lifts from them, however fast it goes" {
  set_time_limit(3m)
  var rng = random.new(each(1..=2))
  tab = open_game()
  tab.click("Free play")
  for _ in 0..3 {
    (laid, swept) = (random_corners(edit rng), random_corners(edit rng))
    tab.click("Start over")
    tab.click(css("#tool-quay"))
    stroke(tab, laid)
    expect tiles_built_on(tab) == tiles_crossed(laid)
    tab.click("Lift out")
    stroke(tab, swept)
    expect tiles_built_on(tab)
      == tiles_crossed(laid).filter(tile => not tiles_crossed(swept).has(tile))
  }
}

test "fingers neither join a mouse's wall nor take it back" {
  tab = open_game()
  point_at(tab, 9, 1)
  tab.pointer_down()
  for finger in 1..=2 { finger_on(tab, 16, 4 + finger, finger: finger) }
  slide_to(tab, 16, 1)
  tab.cancel_touch()
  tab.pointer_up()
  expect pieces_left(tab) == ["11 left"] and not tab.is_disabled("Undo")
}

test "a touch that's cut short ends its wall" {
  tab = open_game()
  finger_on(tab, 9, 1)
  tab.cancel_touch()
  expect pieces_left(tab) == ["11 left"] and not tab.is_disabled("Undo")
  stroke(tab, [(16, 5)])
  expect pieces_left(tab) == ["10 left"]
}

test "a level without quay blocks hands over its sponges" {
  tab = open_game()
  tab.click("2")
  expect tab.attribute(css("#tool-sponge"), "aria-pressed") == "true"
  stroke(tab, [(20, 1)])
  wait(1s)
  expect look_of(tab, 20, 1) == "sponge" and pieces_left(tab) == ["6 left"]
}

test "a finger that was down as the level changed doesn't lock the others out" {
  tab = open_game()
  finger_on(tab, 9, 1)
  tab.press_in("1", "right")
  stroke(tab, [(20, 1)])
  expect pieces_left(tab) == ["6 left"]
}

fn open_on_phone() -> BrowserTab {
  tab = open_with_saved("\{}", has_touch: true)
  tab.resize(390, 800)
  tab
}

test "a second finger takes back a winning wall, which earns no best" {
  tab = open_on_phone()
  finger_on(tab, 16, 8)
  slide_to(tab, 16, 10)
  expect score(tab)[0] == "Happy, and on par!"
  finger_on(tab, 10, 4, finger: 2)
  for finger in 1..=2 { tab.finger_up(finger: finger) }
  for _ in 0..2 {
    expect score(tab) == ["0 of 1 happy", "0 pieces used. Par is 3, for a star."]
    tab.reload()
  }
}

test "a pinch that begins on a stuck piece loosens nothing" {
  tab = open_on_phone()
  tab.tap("Free play")
  tab.tap("Make a puzzle")
  finger_on(tab, 13, 9)
  finger_on(tab, 15, 7, finger: 2)
  slide_to(tab, 13, 11)
  slide_to(tab, 19, 3, finger: 2)
  for finger in 1..=2 { tab.finger_up(finger: finger) }
  expect score(tab)[1] == "Par is 0."
}

// What's saved and shown, and what a step each way through the history brings.
fn state_of(tab: BrowserTab) -> List<Text> {
  var state = score(tab) + tab.texts(css(".tool small, .waves")) + [saved_text(tab) else ""]
  if tab.is_visible("Back to free play") { return state }
  for (there, back) in [("Undo", "Redo"), ("Redo", "Undo")] {
    if tab.is_disabled(there) { continue }
    tab.click(there)
    state.push("{there} gives {saved_text(tab) else ""}")
    tab.click(back)
  }

  state
}

// The first finger may drag before the second comes down, which may be off the bath. Either then
// moves, and one may be lifted and put down again.
fn pinch_at_random(tab: BrowserTab, edit rng: random.Rng, from: (Int, Int)) {
  width = tab.bounding_box(bath()).width
  finger_on(tab, from.0, from.1)
  if rng.below(2) == 0 { slide_to(tab, 7 + rng.below(17), rng.below(12)) }
  if rng.below(3) == 0 {
    tab.finger_down(css("hgroup"), 5.0, 5.0, finger: 2)
  } else {
    finger_on(tab, 7 + rng.below(17), rng.below(12), finger: 2)
  }

  (first_up, last_up) = if rng.below(2) == 0 { (1, 2) } else { (2, 1) }
  if rng.below(2) == 0 {
    tab.finger_up(finger: first_up)
    finger_on(tab, 18, 6, finger: first_up)
  }

  slide_to(tab, 7 + rng.below(17), rng.below(12), finger: first_up)
  tab.finger_up(finger: first_up)

  // The page may be zoomed by now, with most tiles off the screen, so this picks a pixel.
  canvas = tab.bounding_box(bath())
  (x, y) = (F64(50 + rng.below(250)), F64(300 + rng.below(350)))
  zoom = canvas.width / width
  tab.finger_move(bath(), (x - canvas.x) / zoom, (y - canvas.y) / zoom, finger: last_up)
  if rng.below(3) == 0 { tab.cancel_touch() } else { tab.finger_up(finger: last_up) }
}

test "no pinch changes a harbor, its history, a best or a puzzle that's being made" {
  set_time_limit(3m)

  // Each begins where it does something. A jetty that's put at (20, 9) wins, and (14, 9) turns one.
  (seed, choice, from) = each(
    (1, css("#tool-quay"), (18, 5)),
    (2, css("#tool-dinghy_jetty"), (20, 9)),
    (3, css("#tool-tug_jetty"), (14, 9)),
    (4, "Lift out", (13, 9)),
    (5, "Make a puzzle", (13, 9)),
  )
  var rng = random.new(seed)
  tab = open_on_phone()
  tab.tap("Free play")
  for row in [4, 5] { touch(tab, 22, row) }

  tab.tap("Undo")
  tab.tap(choice)
  before = state_of(tab)
  for _ in 0..4 {
    pinch_at_random(tab, edit rng, from)
    expect state_of(tab) == before
  }

  // One finger works again afterward.
  touch(tab, from.0, from.1)
  expect state_of(tab) != before
}
