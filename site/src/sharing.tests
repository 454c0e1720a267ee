import json
import test_tabs { BrowserTab, css, wait }
import ./helpers { link_to, listed, look_of, open_at, open_game, open_with, pieces_left, point_at }
import ./helpers { saved_text, score, stroke, title, waves }
import ./rules/design { Design, mind_the_gap }
import ./rules/guests { pip }
import ./rules/links { code_of }
import ./rules/pieces { one }
import ./rules/progress { Progress }

with test_tabs

const unplayable = "This link isn’t a puzzle that can be played."

test "a link opens its puzzle, with its fixtures stuck down and none of its answer showing" {
  tab = open_at(link_to("Mind the gap"))
  expect title(tab) == "Mind the gap" and tab.address() == "/"
  expect score(tab) == ["4 of 6 happy", "0 pieces used. Par is 4, for a star."]
  expect pieces_left(tab) == ["6 left", "1 left"] and not tab.is_visible("Lazy")
  expect (waves(tab)[1], waves(tab)[3]) == ("18 mm", "102 mm")
  expect tab.texts(css(".guest p"))[3] == "Every berth that fits is taken."
  wait(1s)
  expect [look_of(tab, 13, 9), look_of(tab, 20, 9), look_of(tab, 13, 11)]
    == ["water", "water", "quay"]
  tab.click("Lift out")
  stroke(tab, [(13, 11)])
  expect tab.is_visible("That one is stuck to the bath.")
}

test "a puzzle keeps its own harbor, Undo and best, and a reload stays where the game was" {
  set_time_limit(3m)
  tab = open_at(link_to("Mind the gap"))
  stroke(tab, [(22, 4)])
  stroke(tab, [(13, 8), (13, 10)])
  tab.click(css("#tool-dinghy_jetty"))
  stroke(tab, [(20, 9)])
  expect score(tab) == ["Everyone’s happy!", "5 pieces used. Par is 4, for a star. Your best is 5."]
  expect tab.count(css(".gold")) == 0 and not tab.is_visible("Next bath")
  tab.click("Lift out")
  stroke(tab, [(22, 4)])
  expect score(tab)[0] == "Happy, and on par!"
  stroke(tab, [(13, 8)])
  expect waves(tab)[..4] == ["12 mm", "7 mm", "7 mm", "9 mm"]
  tab.reload()
  expect score(tab)[1] == "3 pieces used. Par is 4, for a star. Your best is 3."

  tab.click("Start over")
  tab.click("1")
  tab.reload()
  expect title(tab) == "Pip feels sick"
  tab.visit(link_to("Mind the gap"))
  expect score(tab) == ["4 of 6 happy", "0 pieces used. Par is 4, for a star. Your best is 3."]
  expect listed(tab) == [("Mind the gap", "Par 4")]
  tab.click("Undo")
  expect score(tab)[1].starts_with("3 pieces used.") and tab.is_disabled("Undo")
  tab.click("Free play")
  expect score(tab) == ["5 of 6 happy", "58 pieces used."] and tab.count(css(".medal")) == 0
}

test "a bad link changes nothing, whether or not the game is open" {
  set_time_limit(3m)
  tab = open_game()
  stroke(tab, [(16, 8), (16, 10)])
  (gap, whole, before) = (mind_the_gap(), link_to("Mind the gap"), saved_text(tab))
  for link in [
    whole[..whole.size / 2],
    link_to("Mind the gap", design: Design { ..gap, answer: gap.answer[..3] }),
    link_to("Mind the gap", design: Design { ..gap, answer: gap.answer + [one(:quay, 13, 11)] }),
    link_to("Mind the gap", design: Design { ..gap, guests: gap.guests + [pip] }),
    "/#puz%",
  ] {
    tab.visit(link)
    fresh = open_at(link)
    for shown in [tab, fresh] {
      expect shown.is_visible(unplayable) and title(shown) == "Pip feels sick"
      expect score(shown)
        == ["Happy, and on par!", "3 pieces used. Par is 3, for a star. Your best is 3."]
      expect saved_text(shown) == before
    }

    fresh.close()
    tab.click("Dismiss")
  }

  // The page wasn't loaded again, or this would have gone.
  expect not tab.is_disabled("Undo") and listed(tab).is_empty()
}

test "a link that comes in the middle of a drag keeps the wall, and builds nothing in the puzzle" {
  tab = open_game()
  point_at(tab, 18, 4)
  tab.pointer_down()
  point_at(tab, 18, 5)
  tab.visit(link_to("Mind the gap"))
  point_at(tab, 18, 7)
  tab.pointer_up()
  expect pieces_left(tab) == ["6 left", "1 left"]
  tab.click("1")
  expect pieces_left(tab) == ["10 left"]
  tab.click("Undo")
  expect pieces_left(tab) == ["12 left"]
}

test "a link to the puzzle on show is what a reload returns to, whatever another tab opened" {
  (first, second) = (open_at(link_to("Mind the gap")), open_game())
  second.click("2")
  first.visit(link_to("Mind the gap"))
  first.reload()
  expect title(first) == "Mind the gap"
}

test "a puzzle that isn't sound isn't shown, even if it's in the save" {
  code = code_of("Lazy gap", mind_the_gap(rhythm: :lazy))
  tab = open_with(Progress { last_level: code, puzzles: [code] })
  expect title(tab) == "Pip feels sick"
  tab.click("Puzzles")
  tab.click(css(".open"))
  expect title(tab) == "Pip feels sick" and tab.is_visible(unplayable)
}

test "with no room to save, a link still opens, and its harbor lasts until a reload" {
  tab = open_game()
  tab.set_storage_full(true)
  tab.visit(link_to("Mind the gap"))
  stroke(tab, [(22, 4)])
  tab.click("1")
  expect listed(tab) == [("Mind the gap", "Par 4")]
  tab.visit(link_to("Mind the gap"))
  expect pieces_left(tab) == ["5 left", "1 left"]
}

test "a tab that's behind counts the puzzles that another has added" {
  tab = open_game()
  full =
    json.encode(Progress { puzzles: List.filled_by(30, i => code_of("Gap {i}", mind_the_gap())) })
  tab.store(:local, "bathtub-harbor", full, is_heard: false)
  tab.visit(link_to("One more"))
  expect tab.is_visible("You have 30 puzzles. Remove one, and open this link again.")
  expect title(tab) == "Pip feels sick" and saved_text(tab) == full
}

test "a link waits to hear of the last turn at the save, but not for one that's been wiped" {
  (is_wiped, tab) = (each(false, true), open_at(link_to("First")))
  turn = tab.stored(:local, "bathtub-harbor-turn")
  tab.store(:local, "bathtub-harbor-turn", none)
  tab.visit(link_to("Second"))
  tab.visit(link_to("Third"))
  wait(500ms)
  expect title(tab) == "First"
  if not is_wiped { tab.store(:local, "bathtub-harbor-turn", turn) }
  wait(if is_wiped { 2s } else { 250ms })
  expect title(tab) == "Third" and listed(tab).map(row => row.0) == ["Third", "Second", "First"]
}

test "the keys lead from a puzzle back to the levels" {
  tab = open_at(link_to("Mind the gap"))
  expect tab.count(css("[role=tab][aria-selected=true]")) == 0
  tab.press("tab")
  tab.press("enter")
  expect title(tab) == "Pip feels sick"
}
