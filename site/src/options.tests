import test_tabs { css, wait }
import ./helpers { color_at, open_game }

with test_tabs

test "the wave map is purple in the sloshing basin, and pale behind a breakwater" {
  tab = open_game()
  tab.click("2")
  tab.click("Wave map")
  wait(500ms)
  rough = color_at(tab, 12.2, 6.2)
  expect rough.r > rough.g + 40
  tab.click("1")
  wait(500ms)
  calm = color_at(tab, 15.5, 0.15)
  expect calm.g > calm.b and calm.r > 150
  tab.click("Wave map")
  wait(500ms)
  water = color_at(tab, 15.5, 0.15)
  expect water.b > water.g
}

test "the rhythm is chosen only in free play, where it changes the surf and is remembered" {
  tab = open_game()
  first_level = tab.texts(css(".waves"))
  expect not tab.is_visible("Lazy")
  tab.click("Free play")
  steady = tab.texts(css(".waves"))
  tab.click("Lazy")
  lazy = tab.texts(css(".waves"))
  tab.reload()
  expect lazy != steady and tab.texts(css(".waves")) == lazy
  tab.click("1")
  expect tab.texts(css(".waves")) == first_level
}
