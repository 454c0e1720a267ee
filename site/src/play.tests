import json
import test_tabs { BrowserTab, css, wait }
import ./helpers { left_in, look_of, open_game, open_with, open_with_saved, pieces_left, point_at }
import ./helpers { progress_in, score, stroke, title }
import ./rules/grid { Tile }
import ./rules/levels { solutions }
import ./rules/pieces { one }

with test_tabs

test "solving a level leads on to the next, and making par earns a star that's kept" {
  tab = open_game()
  expect score(tab) == ["0 of 1 happy", "0 pieces used. Par is 3, for a star."]
  expect not tab.is_visible("Next bath") and tab.count(css(".medal")) == 0
  stroke(tab, [(16, 10), (16, 7)])
  expect score(tab) == ["Everyone’s happy!", "4 pieces used. Par is 3, for a star. Your best is 4."]
  expect tab.count(css("header .medal")) == 1 and tab.count(css(".gold")) == 0
  tab.right_click(helpers.bath())
  expect score(tab)[0] == "Happy, and on par!"
  tab.click("Undo")
  expect score(tab)[1] == "4 pieces used. Par is 3, for a star. Your best is 3."
  tab.click("Next bath")
  expect tab.is_visible("The innocent basin") and tab.is_disabled("Undo")
  expect tab.count(css("header .gold")) == 1
}

test "the last level leads on to free play, which leads nowhere" {
  tab = open_with(left_in(levels[7], solutions[7]))
  tab.click("Next bath")
  expect title(tab) == "Free play" and score(tab)[0] == "5 of 6 happy"
  tab.click(css("#tool-dinghy_jetty"))
  stroke(tab, [(20, 9)])
  expect score(tab) == ["Everyone’s happy!", "59 pieces used. Your best on Steady is 59."]
  expect not tab.is_visible("Next bath")
}

test "each level's harbor is still there after a reload" {
  tab = open_game()
  stroke(tab, [(10, 0), (10, 1)])
  tab.click("2")
  stroke(tab, [(20, 1)])
  stroke(tab, [(20, 3)])
  tab.click("Undo")
  tab.reload()
  expect tab.is_visible("The innocent basin") and pieces_left(tab) == ["6 left"]
  tab.click("1")
  expect pieces_left(tab) == ["10 left"]
}

test "changing level in the middle of a drag keeps the wall, and builds nothing in the new level" {
  tab = open_game()
  point_at(tab, 10, 0)
  tab.pointer_down()
  point_at(tab, 10, 2)
  tab.press_in("1", "right")
  point_at(tab, 10, 6)
  tab.pointer_up()
  expect pieces_left(tab) == ["7 left"]
  tab.click("1")
  expect pieces_left(tab) == ["9 left"]
}

test "two tabs build on one harbor, and neither undoes the other's work" {
  (first, second) = (open_game(), open_game())
  stroke(first, [(10, 0)])
  stroke(second, [(10, 5)])
  wait(1s)
  expect pieces_left(first) == ["10 left"] and pieces_left(second) == ["10 left"]
  expect first.is_disabled("Undo") and look_of(first, 10, 5) == "quay"
}

test "a save that breaks the rules keeps only its fair pieces" {
  quay = `{"kind":"quay","tile":{"x":9,"y":9}}`
  sponge = `{"kind":"sponge","tile":{"x":8,"y":8}}`
  tab = open_with_saved(
    `{"last_level":"gone","harbors":{"first-berth":[` + "{quay},{quay},{sponge}" + `]}}`
  )
  expect tab.is_visible("Pip feels sick") and score(tab)[1].starts_with("1 piece used.")
}

test "the game can be played with a save that's unreadable, or with no room to save" {
  tab = open_with_saved("soap")
  tab.set_storage_full(true)
  stroke(tab, [(16, 10), (16, 7)])
  expect tab.is_visible("Next bath")
}

test "free play begins with a port, which doesn't come back once it's cleared away" {
  tab = open_game()
  tab.click("Free play")
  expect score(tab)[0] == "5 of 6 happy"
  tab.click("Start over")
  tab.reload()
  expect score(tab) == ["0 of 6 happy", "0 pieces used."]
}

test "the verdict follows a drag as it goes, and only where it ends is scored" {
  tab = open_game()
  point_at(tab, 16, 10)
  tab.pointer_down()
  expect score(tab)[0] == "0 of 1 happy"
  point_at(tab, 16, 8)
  expect score(tab) == ["Happy, and on par!", "3 pieces used. Par is 3, for a star."]
  point_at(tab, 16, 7)
  tab.pointer_up()
  tab.reload()
  expect score(tab) == ["Everyone’s happy!", "4 pieces used. Par is 3, for a star. Your best is 4."]
}

test "a wall that's being laid outlasts another tab's save in another level" {
  (first, second) = (open_game(), open_game())
  point_at(first, 16, 10)
  first.pointer_down()
  point_at(first, 16, 9)
  second.click("2")
  wait(1s)
  point_at(first, 16, 8)
  first.pointer_up()
  expect score(first)
    == ["Happy, and on par!", "3 pieces used. Par is 3, for a star. Your best is 3."]
}

test "a wall that's being laid gives way to another tab's work on the same harbor" {
  (first, second) = (open_game(), open_game())
  point_at(first, 16, 10)
  first.pointer_down()
  point_at(first, 16, 9)
  stroke(second, [(10, 0)])
  wait(1s)
  point_at(first, 16, 8)
  first.pointer_up()
  expect pieces_left(first) == ["11 left"] and pieces_left(second) == ["11 left"]
}

// As a tab that was asleep may be, this one hasn't heard of the other's save.
test "a tab that's behind doesn't wipe out a harbor by opening its level" {
  tab = open_game()
  sponge = `{"kind":"sponge","tile":{"x":20,"y":1}}`
  tab.store(
    :local,
    "bathtub-harbor",
    `{"harbors":{"innocent-basin":[` + sponge + `]}}`,
    is_heard: false,
  )
  tab.click("2")
  expect pieces_left(tab) == ["6 left"]
  tab.reload()
  expect pieces_left(tab) == ["6 left"]
}

test "a tab that's behind doesn't wipe out a harbor by changing the rhythm" {
  tab = open_game()
  tab.click("Free play")
  quay = `{"kind":"quay","tile":{"x":20,"y":1}}`
  tab.store(
    :local,
    "bathtub-harbor",
    `{"last_level":"free-play","harbors":{"free-play":[` + quay + `]}}`,
    is_heard: false,
  )
  tab.click("Lazy")
  tab.reload()
  expect score(tab) == ["0 of 6 happy", "1 piece used."]
}

test "with no room to save, each level still keeps its harbor and score until a reload" {
  tab = open_game()
  tab.set_storage_full(true)
  stroke(tab, [(16, 10), (16, 7)])
  tab.click("2")
  tab.click(css("[role=tab]:first-child"))
  expect score(tab) == ["Everyone’s happy!", "4 pieces used. Par is 3, for a star. Your best is 4."]
}

test "a tab that's behind shows the harbor that ends up saved, whichever level the other built in" {
  (theirs, left) = each(("first-berth", "11 left"), ("surfs-up", "9 left"))
  tab = open_game()
  quay = `{"kind":"quay","tile":{"x":20,"y":4}}`
  tab.store(
    :local,
    "bathtub-harbor",
    `{"harbors":{"` + theirs + `":[` + quay + `]}}`,
    is_heard: false,
  )
  stroke(tab, [(16, 10), (16, 8)])
  expect pieces_left(tab) == [left]
  tab.reload()
  expect pieces_left(tab) == [left]
  tab.click("4")
  expect pieces_left(tab) == [if theirs == "surfs-up" { "19 left" } else { "20 left" }]
}

fn open_level_at(tab: BrowserTab, place: Int) { tab.click(css("[role=tab]:nth-child({place})")) }

// The pieces that are used, and the waves on each card.
fn state_of(tab: BrowserTab) -> (Int?, List<Text>) {
  (score(tab)[1].cut(' ').0.to_int(), tab.texts(css(".waves")))
}

test "each level keeps its own Undo, so a look at another doesn't lose a cleared harbor" {
  set_time_limit(3m)
  tab = open_game()
  stroke(tab, [(16, 8), (16, 10)])
  tab.click("Start over")
  open_level_at(tab, 2)
  stroke(tab, [(11, 5), (12, 5)])
  expect state_of(tab) == (some(2), ["10 mm"])
  open_level_at(tab, 1)
  expect state_of(tab) == (some(0), ["17 mm"]) and not tab.is_disabled("Undo")
  tab.click("Undo")
  expect state_of(tab) == (some(3), ["7 mm"])
  open_level_at(tab, 2)
  expect state_of(tab) == (some(2), ["10 mm"])
  tab.click("Undo")
  expect state_of(tab) == (some(0), ["67 mm"]) and tab.is_disabled("Undo")
  open_level_at(tab, 1)
  expect state_of(tab) == (some(3), ["7 mm"])
}

test "Start over is undone after a reload, and the older jetty is still the older" {
  set_time_limit(3m)
  tab = open_game()
  tab.click("Free play")
  tab.click("Giddy")
  tab.click(css("#tool-dinghy_jetty"))
  stroke(tab, [(21, 3)])
  tab.click("Start over")
  open_level_at(tab, 1)
  tab.reload()
  open_level_at(tab, 9)
  expect not tab.is_disabled("Undo")
  tab.click("Undo")
  expect score(tab)[0] == "Everyone’s happy!" and state_of(tab).0 == 59
  expect state_of(tab).1[2..4] == ["6 mm", "6 mm"]
  back = progress_in(tab).harbor_in(free_play)
  expect back.placed == free_play.head_start + [one(:dinghy_jetty, 21, 3)]
  expect judge(back, :giddy, free_play.guests).stays[2..4].map(stay => stay.outcome)
    == [:settled(Tile { x: 19, y: 2 }.square(1), 6), :settled(Tile { x: 20, y: 3 }.square(1), 6)]
}

test "another tab's change drops Undo and Redo in that level alone, though it's not on show" {
  set_time_limit(3m)
  (first, second) = (open_game(), open_game())
  stroke(first, [(16, 8), (16, 10)])
  open_level_at(first, 2)
  stroke(first, [(11, 5), (12, 5)])
  second.click("Lift out")
  stroke(second, [(16, 8)])
  wait(250ms)
  first.click("Undo")
  expect state_of(first) == (some(0), ["67 mm"])
  open_level_at(first, 1)
  expect state_of(first).0 == 2 and first.is_disabled("Undo") and first.is_disabled("Redo")
  open_level_at(first, 2)
  expect not first.is_disabled("Redo")
}

test "a tab that's behind undoes the latest Start over, and not its own older one" {
  tab = open_game()
  stroke(tab, [(16, 8), (16, 10)])
  tab.click("Start over")
  quay = `{"kind":"quay","tile":{"x":20,"y":4}}`
  tab.store(:local, "bathtub-harbor", `{"cleared":{"first-berth":[` + quay + `]}}`, is_heard: false)

  // The first press only catches up, as any move does in a harbor that has changed.
  for _ in 0..2 { tab.click("Undo") }
  expect pieces_left(tab) == ["11 left"] and tab.is_disabled("Undo")
}

test "free play shows only the best that was earned on the chosen rhythm" {
  set_time_limit(3m)
  tab = open_game()
  tab.click("Free play")
  tab.click(css("#tool-dinghy_jetty"))
  stroke(tab, [(20, 9)])
  expect score(tab) == ["Everyone’s happy!", "59 pieces used. Your best on Steady is 59."]
  tab.click("Lazy")
  expect score(tab) == ["4 of 6 happy", "59 pieces used."]
  expect [3, 5].map(card => state_of(tab).1[card]) == ["12 mm", "56 mm"]
  tab.click("Giddy")
  expect score(tab) == ["Everyone’s happy!", "59 pieces used. Your best on Giddy is 59."]

  // With the harbor cleared, no rhythm can earn its score afresh.
  tab.reload()
  tab.click("Start over")
  expect score(tab)[1] == "0 pieces used. Your best on Giddy is 59."
  tab.click("Steady")
  expect score(tab)[1] == "0 pieces used. Your best on Steady is 59."
  tab.click("Lazy")
  expect score(tab)[1] == "0 pieces used."
}

test "an older save's best in free play counts as Steady's, and the rest of it is kept" {
  set_time_limit(3m)
  pieces = json.encode(free_play.head_start + [one(:dinghy_jetty, 20, 9)])
  tab = open_with_saved(
    `{"last_level":"free-play","free_play_rhythm":"lazy","harbors":{"first-berth":[],"free-play":`
      + pieces
      + `},"fewest_pieces":{"first-berth":3,"free-play":59}}`
  )
  expect score(tab) == ["4 of 6 happy", "59 pieces used."]
  expect tab.count(css("[role=tab]:nth-child(9) .medal")) == 1
  tab.click("Lift out")
  stroke(tab, [(20, 9)])
  tab.click("Steady")
  expect score(tab) == ["5 of 6 happy", "58 pieces used. Your best on Steady is 59."]
  expect tab.count(css("[role=tab]:nth-child(1) .gold")) == 1
}
