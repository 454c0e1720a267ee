import test_tabs { css, open_blank_tab, open_tab, wait }
import ./helpers { color_at, open_game, score, stroke, waves }

with test_tabs

test "the wave map is purple in the sloshing basin, and pale behind a breakwater" {
  tab = open_game()
  tab.click("2")
  tab.click("Wave map")
  wait(500ms)
  rough = color_at(tab, 12.2, 6.2)
  expect rough.r > rough.g + 40
  tab.click("1")
  wait(500ms)
  calm = color_at(tab, 15.5, 0.15)
  expect calm.g > calm.b and calm.r > 150
  tab.click("Wave map")
  wait(500ms)
  water = color_at(tab, 15.5, 0.15)
  expect water.b > water.g
}

test "the rhythm is chosen only in free play, where it changes the surf and is remembered" {
  tab = open_game()
  first_level = tab.texts(css(".waves"))
  expect not tab.is_visible("Lazy")
  tab.click("Free play")
  steady = tab.texts(css(".waves"))
  tab.click("Lazy")
  lazy = tab.texts(css(".waves"))
  tab.reload()
  expect lazy != steady and tab.texts(css(".waves")) == lazy
  tab.click("1")
  expect tab.texts(css(".waves")) == first_level
}

test "with the water held still, the harbor is judged just the same" {
  (moving, still) = (open_game(), open_tab("/", browser: "another"))
  still.set_frame_rate(4)
  still.click("Moving water")
  for tab in [moving, still] { stroke(tab, [(16, 10), (16, 7)]) }
  expect still.texts(css(".waves")) == moving.texts(css(".waves"))
  moving.close()
  wait(4s)
  before = color_at(still, 9.5, 6.5)
  wait(500ms)
  expect color_at(still, 9.5, 6.5) == before
}

test "on a device that asks for less motion, the water starts out still and the game plays on" {
  tab = open_blank_tab()
  tab.set_reduced_motion(true)
  tab.visit("/")
  tab.set_frame_rate(4)
  expect not tab.is_checked("Moving water") and waves(tab) == ["17 mm"]
  stroke(tab, [(16, 8), (16, 10)])
  expect waves(tab) == ["7 mm"] and score(tab)[0] == "Happy, and on par!"
}

test "sound stays off after a reload" {
  tab = open_game()
  expect tab.is_checked("Sound")
  tab.click("Sound")
  tab.reload()
  expect not tab.is_checked("Sound")
}
