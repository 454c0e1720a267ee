import test_tabs { BrowserTab, css, role, wait }
import ./helpers { bath, color_at, look_of, open_game, pieces_left, stroke }

with test_tabs

test "the first level can be solved with the keyboard alone" {
  tab = open_game()
  tab.focus(bath())

  // The first arrow only shows the cursor, at (15, 6).
  for key in ["down", "right", "down", "down", "enter", "down", "space", "down", "enter"] {
    tab.press(key)
  }

  expect tab.is_visible("Next bath")
  expect tab.texts(css("#cursor")) == ["Column 17, row 11: quay."]
  tab.press("delete")
  expect pieces_left(tab) == ["10 left"]
  tab.press("ctrl+z")
  tab.press("left")
  wait(1s)
  expect look_of(tab, 16, 10) == "quay"
}

test "a number picks a jetty, and R turns it to face north" {
  tab = open_game()
  tab.click("8")
  tab.press("5")
  tab.press("r")
  stroke(tab, [(15, 8)])
  wait(1s)
  deck = color_at(tab, 16.12, 8.5)
  expect deck.r > deck.b and pieces_left(tab)[4] == "0 left"
}

test "the help opens and closes, and keys do nothing behind it" {
  tab = open_game()
  stroke(tab, [(10, 0)])
  tab.press("?")
  expect tab.is_visible(role(:dialog)) and tab.has_text(role(:dialog), "Make a puzzle")
  expect tab.has_text(role(:dialog), "Beat that")
  tab.press("ctrl+z")
  tab.press("escape")
  expect not tab.is_visible(role(:dialog)) and pieces_left(tab) == ["11 left"]
}

fn hear_after(tab: BrowserTab, keys: [Str]) -> Text {
  for key in keys { tab.press(key) }
  tab.texts(css("#cursor"))[0]
}

fn focus_bath_at(width: Int, height: Int) -> BrowserTab {
  tab = open_game()
  tab.resize(width, height)
  tab.focus(bath())
  tab
}

test "the arrows follow the screen when the bath stands on end, and stop at its side" {
  tab = focus_bath_at(390, 800)
  expect hear_after(tab, ["down", "down", "left", "left"]) == "Column 17, row 9: waves of 17 mm."
  expect hear_after(tab, ["left"; 5]) == "Column 17, row 12: quay."
}

test "on a phone on its side the arrows aren't turned, and Backspace lifts what Enter built" {
  tab = focus_bath_at(844, 390)
  expect hear_after(tab, ["down", "down", "left", "left"]) == "Column 14, row 8: waves of 20 mm."
  expect hear_after(tab, ["enter"]) == "Column 14, row 8: quay." and pieces_left(tab) == ["11 left"]
  expect hear_after(tab, ["backspace"]) == "Column 14, row 8: waves of 20 mm."
  expect pieces_left(tab) == ["12 left"]
}

fn in_hand(tab: BrowserTab) -> List<Text> { tab.texts(css(".tool[aria-pressed=true]")) }

test "the piece in hand outlasts a level that lacks it, and the key of another that it lacks" {
  tab = open_game()
  tab.click("8")
  tab.press("5")
  expect in_hand(tab) == ["Ferry jetty 1 left"]
  tab.click("1")
  expect in_hand(tab) == ["Quay 12 left"]
  tab.press("2")
  expect in_hand(tab) == ["Quay 12 left"]
  tab.click("8")
  expect in_hand(tab) == ["Ferry jetty 1 left"]
}
