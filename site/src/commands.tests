import test_tabs { css, role, wait }
import ./helpers { bath, color_at, look_of, open_game, pieces_left, stroke }

with test_tabs

test "the first level can be solved with the keyboard alone" {
  tab = open_game()
  tab.focus(bath())

  // The first arrow only shows the cursor, at (15, 6).
  for key in ["down", "right", "down", "down", "enter", "down", "space", "down", "enter"] {
    tab.press(key)
  }

  expect tab.is_visible("Next bath")
  expect tab.texts(css("#cursor")) == ["Column 17, row 11: quay."]
  tab.press("delete")
  expect pieces_left(tab) == ["10 left"]
  tab.press("ctrl+z")
  tab.press("left")
  wait(1s)
  expect look_of(tab, 16, 10) == "quay"
}

test "a number picks a jetty, and R turns it to face north" {
  tab = open_game()
  tab.click("8")
  tab.press("5")
  tab.press("r")
  stroke(tab, [(15, 8)])
  wait(1s)
  deck = color_at(tab, 16.12, 8.5)
  expect deck.r > deck.b and pieces_left(tab)[4] == "0 left"
}

test "the help opens and closes, and keys do nothing behind it" {
  tab = open_game()
  stroke(tab, [(10, 0)])
  tab.press("?")
  expect tab.is_visible(role(:dialog)) and tab.has_text(role(:dialog), "Make a puzzle")
  expect tab.has_text(role(:dialog), "Beat that")
  tab.press("ctrl+z")
  tab.press("escape")
  expect not tab.is_visible(role(:dialog)) and pieces_left(tab) == ["11 left"]
}
