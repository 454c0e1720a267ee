import json
import test_tabs { BrowserTab, css, role, wait }
import ./helpers { link_to, listed, open_at, open_game, open_with_saved, point_at, progress_in }
import ./helpers { saved_text, score, stroke, title, waves }
import ./rules/design { mind_the_gap }
import ./rules/levels { free_play }
import ./rules/pieces { line_of, one }
import ./rules/progress { Progress }

with test_tabs

fn in_row(row: Int, part: Str) -> Text { css(".puzzles li:nth-child({row}) .{part}") }

fn remove_row(tab: BrowserTab, row: Int) {
  tab.click("Puzzles")
  tab.click(in_row(row, "remove"))
  tab.click("Remove it")
  tab.click("Close")
}

test "puzzles that differ are kept apart under one name, each with its own medal and link" {
  set_time_limit(3m)
  giddy = link_to("Mind the gap", design: mind_the_gap(rhythm: :giddy))
  tab = open_at(link_to("Mind the gap"))
  stroke(tab, [(13, 9), (13, 10)])
  tab.click(css("#tool-dinghy_jetty"))
  stroke(tab, [(20, 9)])
  tab.click("Puzzles")
  tab.visit(giddy)
  expect score(tab) == ["4 of 6 happy", "0 pieces used. Par is 4, for a star."]
  expect (waves(tab)[1], waves(tab)[4]) == ("14 mm", "85 mm") and not tab.is_visible(role(:dialog))
  expect listed(tab) == [("Mind the gap", "Par 4"), ("Mind the gap", "Par 4")]

  tab.click("Puzzles")
  expect [1, 2].map(row => tab.count(in_row(row, "gold"))) == [0, 1]
  tab.click(in_row(1, "copy"))
  expect tab.copied() == tab.value("Link") and tab.value("Link").ends_with(giddy)
  tab.click(in_row(2, "open"))
  expect score(tab)
    == ["Happy, and on par!", "3 pieces used. Par is 4, for a star. Your best is 3."]
  tab.click("Undo")
  expect score(tab)[1].starts_with("2 pieces used.")
}

test "Remove asks first, and a no keeps everything" {
  tab = open_game()
  tab.click("Puzzles")
  expect tab.has_text(role(:dialog), "There are none yet.")
  tab.visit(link_to("Mind the gap"))
  stroke(tab, [(22, 4)])
  before = saved_text(tab)
  tab.click("Puzzles")
  tab.click("Remove")
  expect tab.is_visible("Remove “Mind the gap”?") and saved_text(tab) == before
  tab.click("Keep it")
  expect saved_text(tab) == before and title(tab) == "Mind the gap"
}

test "a puzzle is returned to and removed by the keys alone" {
  tab = open_at(link_to("Mind the gap"))
  tab.click("1")
  tab.press_in("Puzzles", "enter")
  for key in ["tab", "enter"] { tab.press(key) }
  expect title(tab) == "Mind the gap" and tab.is_focused("Puzzles")
  for key in ["enter", "tab", "tab", "tab", "enter"] { tab.press(key) }
  tab.press_in("Remove it", "enter")
  expect tab.has_text(role(:dialog), "There are none yet.")
  tab.press("escape")
  expect title(tab) == "Free play" and not tab.is_visible(role(:dialog))
}

test "the list holds 30, and a puzzle that's removed comes back only by its link, and afresh" {
  set_time_limit(5m)
  first = open_game()
  for number in 1..=30 { first.visit(link_to("Gap {number}")) }
  full: List<(Text, Text)> = List.filled_by(30, row => ("Gap {30 - row}", "Par 4"))
  before = saved_text(first)
  first.visit(link_to("Gap 31"))
  expect first.is_visible("You have 30 puzzles. Remove one, and open this link again.")
  expect title(first) == "Gap 30" and saved_text(first) == before
  first.click("Dismiss")
  first.visit(link_to("Gap 1"))
  expect title(first) == "Gap 1" and listed(first) == full

  second = open_at(link_to("Gap 1"))
  stroke(first, [(22, 4)])
  wait(250ms)
  expect score(second)[1].starts_with("1 piece used.")
  remove_row(first, 30)
  wait(250ms)
  expect title(first) == "Free play" and title(second) == "Free play"
  stroke(second, [(18, 6)])
  for tab in [first, second] {
    tab.reload()
    expect title(tab) == "Free play" and listed(tab) == full[..29]
  }

  second.visit(link_to("Gap 1"))
  expect score(second)[1] == "0 pieces used. Par is 4, for a star."
  expect listed(second) == full[29..] + full[..29]
}

test "a tab that's behind doesn't bring a removed puzzle back, by a move or from its list" {
  by_move = each(true, false)
  tab = open_at(link_to("Mind the gap"))
  stroke(tab, [(22, 4)])
  tab.store(:local, "bathtub-harbor", "\{}", is_heard: false)
  if by_move {
    stroke(tab, [(18, 6)])
  } else {
    tab.click("Puzzles")
    tab.click(in_row(1, "open"))
  }

  expect score(tab) == ["5 of 6 happy", "58 pieces used."] and saved_text(tab) == "\{}"
}

test "a drag in a puzzle that another tab removes builds nothing in free play" {
  set_time_limit(3m)
  (first, second) = (open_at(link_to("Mind the gap")), open_game())
  point_at(first, 18, 4)
  first.pointer_down()
  remove_row(second, 1)
  wait(250ms)
  point_at(first, 18, 7)
  first.pointer_up()
  expect score(first) == ["5 of 6 happy", "58 pieces used."]
  expect progress_in(first) == Progress { last_level: "free-play" }
}

test "removing the puzzle on show leads a reload to free play, whatever another tab opened" {
  (first, second) = (open_at(link_to("Mind the gap")), open_game())
  second.click("2")
  remove_row(first, 1)
  first.reload()
  expect title(first) == "Free play"
}

// This free play would earn a best on Giddy if it were scored.
test "an older save is kept whole through a puzzle's opening, playing and removal" {
  set_time_limit(3m)
  (port, wall) =
    (free_play.head_start + [one(:dinghy_jetty, 20, 9)], line_of(:quay, (16, 8), (16, 10)))
  older = `{"last_level":"free-play","free_play_rhythm":"giddy","fewest_pieces":{"first-berth":3},`
    + `"harbors":{"first-berth":[],"free-play":`
    + json.encode(port)
    + `},`
    + `"cleared":{"first-berth":`
    + json.encode(wall)
    + `}}`
  tab = open_with_saved(older)
  expect saved_text(tab) == older
  before = progress_in(tab)
  tab.visit(link_to("Mind the gap"))
  stroke(tab, [(22, 4)])
  tab.click("Start over")
  remove_row(tab, 1)
  expect title(tab) == "Free play" and progress_in(tab) == before
}

test "a removal that has to wait its turn still happens once the list is closed" {
  tab = open_at(link_to("Mind the gap"))
  tab.store(:local, "bathtub-harbor-turn", none)
  remove_row(tab, 1)
  expect title(tab) == "Mind the gap"
  wait(3s)
  expect title(tab) == "Free play" and listed(tab).is_empty()
}
