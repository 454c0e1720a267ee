// Sends puzzles back, by the score's Beat that.
import json
import test_tabs { BrowserTab, css }
import ./helpers { link_in, link_to, listed, open_at, open_game, open_with, open_with_saved }
import ./helpers { pieces_left, saved_text, score, stroke, title, waves }
import ./rules/design { mind_the_gap, narrower_gap, wall_to_wall }
import ./rules/links { code_of, gap_code }
import ./rules/pieces { Piece }
import ./rules/progress { Progress }

with test_tabs

const gap_link = "/#{gap_code}"

fn is_offered(tab: BrowserTab) -> Bool { tab.is_visible("Beat that") }
fn shows_link(tab: BrowserTab) -> Bool { tab.is_visible(css(".score .link-field")) }

// Puts quay down the gap from this row on, and then the jetty.
fn close_gap(tab: BrowserTab, from_row: Int) {
  tab.click(css("#tool-quay"))
  stroke(tab, [(13, from_row), (13, 10)])
  tab.click(css("#tool-dinghy_jetty"))
  stroke(tab, [(20, 9)])
}

fn lift(tab: BrowserTab, x: Int, y: Int) {
  tab.click("Lift out")
  stroke(tab, [(x, y)])
}

// Presses Beat that, and returns its link.
fn send_back(tab: BrowserTab) -> Text {
  (saved, shown) = (saved_text(tab), score(tab))
  tab.click("Beat that")
  expect shows_link(tab) and tab.copied() == tab.value("Link") and tab.is_visible("Link copied.")
  expect saved_text(tab) == saved and score(tab) == shown
  link_in(tab)
}

fn beat_the_gap(tab: BrowserTab) -> Text {
  tab.visit(gap_link)
  expect score(tab)[1] == "0 pieces used. Par is 4, for a star." and not is_offered(tab)
  close_gap(tab, 8)
  expect score(tab)[1].ends_with("Your best is 4.") and not is_offered(tab)
  lift(tab, 13, 8)
  expect score(tab)[1] == "3 pieces used. Par is 4, for a star. Your best is 3."
  expect not shows_link(tab)
  send_back(tab)
}

test "a best under par is sent back as the par of a puzzle that starts afresh" {
  set_time_limit(3m)
  tab = open_game()
  link = beat_the_gap(tab)
  expect listed(tab) == [("Mind the gap", "Par 4")]
  tab.click("Puzzles")
  expect tab.count(css(".puzzles .gold")) == 1

  friend = open_at(link, browser: "friend")
  expect title(friend) == "Mind the gap" and waves(friend)[1] == "18 mm"
  expect score(friend) == ["4 of 6 happy", "0 pieces used. Par is 3, for a star."]
  expect friend.texts(css(".tool[id]")) == ["Quay 6 left", "Dinghy jetty 1 left"]
  close_gap(friend, 8)
  expect score(friend)[0] == "Everyone’s happy!" and friend.count(css(".gold")) == 0
  expect not is_offered(friend)
  lift(friend, 13, 8)
  expect score(friend)[0] == "Happy, and on par!" and not is_offered(friend)
}

test "in its sender's own list it's a puzzle apart, which outlasts the one that it beat" {
  set_time_limit(3m)
  tab = open_game()
  tab.visit(beat_the_gap(tab))
  expect score(tab)[1] == "0 pieces used. Par is 3, for a star." and tab.is_disabled("Undo")
  expect listed(tab) == [("Mind the gap", "Par 3"), ("Mind the gap", "Par 4")]
  tab.click("Puzzles")
  expect tab.count(css(".puzzles .medal")) == 1 == tab.count(css(".puzzles li:last-child .gold"))
  tab.click(css(".puzzles li:last-child .copy"))
  expect link_in(tab) == gap_link
  expect score(open_at(link_in(tab), browser: "friend"))[1]
    == "0 pieces used. Par is 4, for a star."
  tab.click(css(".puzzles li:last-child .open"))
  expect score(tab)[1] == "3 pieces used. Par is 4, for a star. Your best is 3."

  for target in ["Puzzles", css(".puzzles li:last-child .remove"), "Remove it"] {
    tab.click(target)
  }

  tab.reload()
  expect listed(tab) == [("Mind the gap", "Par 3")]
}

test "a puzzle goes back and forth with its first toy box" {
  set_time_limit(3m)
  tab = open_at(link_to("Mind the gap", design: mind_the_gap(rhythm: :giddy)))
  close_gap(tab, 9)
  friend = open_at(send_back(tab), browser: "friend")
  close_gap(friend, 10)
  expect waves(friend)[..4] == ["10 mm", "7 mm", "6 mm", "8 mm"]
  expect score(friend)[1] == "2 pieces used. Par is 3, for a star. Your best is 2."
  friend.reload()
  tab.visit(send_back(friend))
  expect score(tab)[1] == "0 pieces used. Par is 2, for a star."
  expect (waves(tab)[1], waves(tab)[4]) == ("14 mm", "85 mm")
  expect pieces_left(tab) == ["6 left", "1 left"]
}

test "the largest puzzle is sent back with two pieces, and its whole toy box" {
  set_time_limit(3m)
  name = "<b>Zoë’s</b> 100% wild & wet #1? 🦆"
  tab = open_at(link_to(name, design: wall_to_wall()))
  for tile in [(21, 0), (22, 1)] { stroke(tab, [tile]) }
  expect waves(tab) == ["68 mm"] and score(tab)[1].ends_with("Your best is 2.")
  friend = open_at(send_back(tab), browser: "friend")
  expect title(friend) == name and waves(friend) == ["29 mm"]
  expect pieces_left(friend) == ["190 left", "192 left"]
  expect score(friend) == ["0 of 1 happy", "0 pieces used. Par is 2, for a star."]
}

test "a best of 190 quay blocks is sent back, though free play has only 99" {
  set_time_limit(3m)
  (name, design) = ("🦆".repeat(40), wall_to_wall())
  code = code_of(name, design)
  var progress = Progress { last_level: code, puzzles: [code] }
  progress.harbors[code] = design.answer[..189].map(piece => Piece { ..piece, kind: :quay })
  tab = open_with(progress)
  stroke(tab, [(22, 11)])
  expect pieces_left(tab) == ["0 left", "192 left"]
  link = send_back(tab)
  friend = open_at(link, browser: "friend")
  expect score(friend) == ["0 of 1 happy", "0 pieces used. Par is 190, for a star."]
  expect pieces_left(friend) == ["190 left", "192 left"] and link.size <= 1500
}

test "neither a level nor free play is sent back" {
  set_time_limit(3m)
  tab = open_game()
  tab.click("4")
  for tile in [(22, 7), (23, 6)] { stroke(tab, [tile]) }
  expect waves(tab) == ["80 mm"] and not is_offered(tab)
  expect score(tab)[1] == "2 pieces used. Par is 4, for a star. Your best is 2."
  tab.click("Free play")
  tab.click(css("#tool-dinghy_jetty"))
  stroke(tab, [(20, 9)])
  expect score(tab)[0] == "Everyone’s happy!" and not is_offered(tab)
}

test "a full list can send a puzzle back but not open it, and a link that's cut short is refused" {
  set_time_limit(3m)
  others: List<Text> = List.filled_by(29, i => code_of("Gap {i}", mind_the_gap()))
  tab = open_with(Progress { puzzles: others })
  link = beat_the_gap(tab)
  tab.visit(link)
  expect tab.is_visible("You have 30 puzzles. Remove one, and open this link again.")
  friend = open_at(link[..link.size - 2], browser: "friend")
  expect friend.is_visible("This link isn’t a puzzle that can be played.")
  expect listed(friend).is_empty()
}

test "the best is sent whatever is in the bath by then, and Undo and Redo are left alone" {
  set_time_limit(3m)
  tab = open_game()
  link = beat_the_gap(tab)
  tab.click("Start over")
  tab.click(css("#tool-quay"))
  stroke(tab, [(22, 4)])
  tab.reload()
  for tile in [(22, 5), (22, 6)] { stroke(tab, [tile]) }
  tab.click("Undo")
  expect send_back(tab) == link
  tab.click("Redo")
  expect pieces_left(tab) == ["3 left", "1 left"]
  for _ in 0..2 { tab.click("Undo") }
  expect pieces_left(tab) == ["5 left", "1 left"] and tab.is_disabled("Undo")
}

test "the keys send a puzzle back, and its link goes when the best or the puzzle changes" {
  set_time_limit(3m)
  giddy = mind_the_gap(rhythm: :giddy)
  tab = open_at(link_to("Mind the gap", design: giddy))
  close_gap(tab, 9)
  _ = beat_the_gap(tab)
  tab.visit(link_to("Mind the gap", design: giddy))
  expect is_offered(tab) and not shows_link(tab)
  tab.focus("Start over")
  for key in ["tab", "enter"] { tab.press(key) }
  expect link_in(tab) == link_to("Mind the gap", design: narrower_gap(rhythm: :giddy))
  expect tab.copied() == tab.value("Link") and tab.is_focused("Beat that")
  lift(tab, 13, 9)
  expect not shows_link(tab)
  expect send_back(tab) == link_to("Mind the gap", design: giddy.sent_back(giddy.answer[2..]))
}

// A best of 3 in "Mind the gap", as it was saved before puzzles could be sent back.
fn open_older_save(harbor: List<Piece>) -> BrowserTab {
  open_with_saved(
    `{"last_level":"ID","harbors":{"ID":HARBOR},"fewest_pieces":{"ID":3},"puzzles":["ID"]}`
      .replace("ID", gap_code)
      .replace("HARBOR", json.encode(harbor))
  )
}

test "an older save's best is sent if its harbor was in the bath, even after a move" {
  set_time_limit(3m)
  tab = open_older_save(narrower_gap().answer)
  if each(false, true) { lift(tab, 13, 9) }
  expect send_back(tab) == link_to("Mind the gap", design: narrower_gap())
}

test "an older save whose best harbor has gone says so, and is sent once that's built again" {
  set_time_limit(3m)
  tab = open_older_save(mind_the_gap().answer)
  expect score(tab)[1] == "4 pieces used. Par is 4, for a star. Your best is 3."
  before = saved_text(tab)
  tab.click("Beat that")
  expect tab.is_visible("Your best harbor wasn’t saved. Win with 3 pieces again to send it.")
  expect not shows_link(tab) and tab.copied() is none and saved_text(tab) == before
  lift(tab, 13, 8)
  expect send_back(tab) == link_to("Mind the gap", design: narrower_gap())
}
