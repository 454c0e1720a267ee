import test_tabs { BrowserTab, css, wait }
import ./helpers { color_at, open_game, point_at, stroke }

with test_tabs

// How much the water's shade changes at a point, over one slide.
fn swing_at(tab: BrowserTab, x: F64, y: F64) -> Int {
  var shades = List<Int>()
  for _ in 0..4 {
    wait(250ms)
    shades.push(color_at(tab, x, y).r)
  }

  shades.sort()
  shades[3] - shades[0]
}

test "the waves on the screen stop at a wall that has just been built" {
  tab = open_game()
  expect swing_at(tab, 18.5, 6.5) > 20
  stroke(tab, [(15, 0), (15, 11)])
  wait(8s)
  expect swing_at(tab, 18.5, 6.5) < 8 and swing_at(tab, 14.8, 6.5) > 20
}

test "the water is hatched once the last gap to it is closed" {
  tab = open_game()
  tab.click("Moving water")
  stroke(tab, [(15, 1), (15, 11)])
  wait(500ms)
  (inside, outside) = (color_at(tab, 21.5, 6.5), color_at(tab, 9.5, 11.5))
  stroke(tab, [(15, 0)])
  wait(500ms)
  expect color_at(tab, 21.5, 6.5).g < inside.g - 15 and color_at(tab, 9.5, 11.5) == outside
}

// The stripes of the bathing suit show where the bather is.
fn stripes(tab: BrowserTab) -> List<Int> {
  List.filled_by(6, i => color_at(tab, 1.0 + F64(i) * 0.1, 3.8).r)
}

test "a lazy slide takes a second and a half" {
  tab = open_game()
  tab.click("Free play")
  wait(500ms)
  tab.click("Lazy")
  wait(500ms)
  start = stripes(tab)
  wait(750ms)
  expect stripes(tab) != start
  wait(750ms)
  expect stripes(tab) == start
}

// How far it is from side to side of Minnow's purple hull, on a line down through Pip's berth.
fn purple_span(tab: BrowserTab) -> F64 {
  purple = List.filled_by(30, i => F64(i) * 0.05 - 0.25).filter(y => {
    color = color_at(tab, 14.5, y)
    (color.r, color.g, color.b) == (0x8d, 0x5b, 0xd0)
  })

  (purple.last() else return 0.0) - purple[0]
}

test "a boat that's lifted over another is drawn on top of it, and larger than it is afloat" {
  set_time_limit(3m)
  tab = open_game()
  tab.click("7")
  stroke(tab, [(14, 2), (14, 11)])
  tab.click(css("#tool-dinghy_jetty"))
  for _ in 0..2 { stroke(tab, [(14, 1)]) }
  wait(4s)
  stroke(tab, [(19, 2)])
  expect tab.texts(css(".waves")) == ["20 mm", "25 mm", "37 mm"]
  wait(2s)
  tab.set_frame_rate(12)
  var widest = 0.0
  for _ in 0..12 {
    wait(84ms)
    widest = max(widest, purple_span(tab))
  }

  expect widest > 0.72
}

test "Lift out rings the player's pieces in a level, but not in free play" with test_tabs {
  set_time_limit(3m)
  (place, is_ringed) = each(("1", true), ("Free play", false))
  tab = open_game()
  tab.click(place)
  stroke(tab, [(18, 5), (19, 5)])
  for (tool, is_lift) in [
    (css("#tool-quay"), false), ("Lift out", true), (css("#tool-quay"), false),
  ] {
    tab.click(tool)
    wait(1s)
    joint = color_at(tab, 19.0, 5.25)
    expect (min(joint.g, joint.b) > 240) == (is_ringed and is_lift)
    for (x, y, whose) in [(18, 5, ", yours."), (13, 0, ", stuck down.")] {
      point_at(tab, x, y)
      expect tab.texts(css("#cursor"))[0]
        .ends_with(if is_ringed and is_lift { whose } else { "quay." })
    }
  }
}
