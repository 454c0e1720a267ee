import test_tabs { BrowserTab, css, wait }
import ./helpers { bath, color_at, finger_on, link_in, link_to, listed, open_at, open_game }
import ./helpers { pieces_left, saved_text, score, slide_to, stroke, title, waves }
import ./rules/design { mind_the_gap }
import ./rules/levels { whole_fleet }

with test_tabs

const already_solved = "It’s already solved. Loosen more pieces."
const unhappy = "Your answer must please every guest."
const ready = "It’s ready to send!"

fn open_free_play() -> BrowserTab {
  tab = open_game()
  tab.click("Free play")
  tab
}

fn toy_box(tab: BrowserTab) -> List<Text> { tab.texts(css("li.tool small")) }

fn can_send(tab: BrowserTab) -> Bool {
  has_link = tab.is_visible("Link")
  expect tab.is_enabled("Try it") == has_link and tab.is_enabled("Copy link") == has_link
  has_link
}

fn make_the_gap() -> BrowserTab {
  tab = open_free_play()
  tab.click(css("#tool-dinghy_jetty"))
  stroke(tab, [(20, 9)])
  tab.click("Make a puzzle")
  expect score(tab) == ["Give it a name.", "Par is 0."] and not can_send(tab)
  tab.type("Name", "Mind the gap")
  expect score(tab)[0] == already_solved and not can_send(tab)
  stroke(tab, [(20, 9)])
  stroke(tab, [(13, 8), (13, 10)])
  expect score(tab) == [ready, "Par is 4."] and can_send(tab)
  tab
}

test "a puzzle is made and its link copied, and free play is left as it was" {
  set_time_limit(3m)
  tab = make_the_gap()
  expect toy_box(tab) == ["× 6", "× 0", "× 1", "× 0", "× 0"] and tab.count(css(".guest.happy")) == 6
  tab.click("Copy link")
  expect tab.copied() == tab.value("Link") and link_in(tab) == link_to("Mind the gap")
  friend = open_at(link_in(tab), browser: "friend")
  expect score(friend) == ["4 of 6 happy", "0 pieces used. Par is 4, for a star."]

  tab.click("Back to free play")
  expect score(tab) == ["Everyone’s happy!", "59 pieces used. Your best on Steady is 59."]
  tab.click("Undo")
  expect score(tab)[1].starts_with("58 pieces") and tab.is_disabled("Undo")
  expect listed(tab).is_empty()
}

test "going back keeps the name and the loose pieces, and takes up the new rhythm" {
  set_time_limit(3m)
  tab = make_the_gap()
  expect not tab.is_visible("Lazy")
  tab.click("Back to free play")
  tab.click("Lazy")
  tab.click("Make a puzzle")
  expect tab.value("Name") == "Mind the gap" and score(tab) == [unhappy, "Par is 4."]
  expect not can_send(tab)
  tab.click(css("[role=tab]:last-child"))
  tab.click("Giddy")
  tab.click("Make a puzzle")
  expect link_in(tab) == link_to("Mind the gap", design: mind_the_gap(rhythm: :giddy))
  tab.click("Try it")
  expect title(tab) == "Mind the gap" and score(tab)[0] == "4 of 6 happy"
  expect pieces_left(tab) == ["6 left", "1 left"] and listed(tab) == [("Mind the gap", "Par 4")]
}

test "a name that's blank or too long is no name, and any other is sent trimmed" {
  set_time_limit(3m)
  tab = make_the_gap()
  tab.type("Name", "  ")
  expect score(tab) == ["Give it a name.", "Par is 4."]
  tab.type("Name", "🦆".repeat(41))
  expect score(tab) == ["Give it a name.", "Par is 4. The name is 1 character too long."]
  expect not can_send(tab)
  tab.type("Name", " {"🦆".repeat(40)} ")
  expect link_in(tab) == link_to("🦆".repeat(40))
}

test "the keys loosen a piece, and no key or button changes free play meanwhile" {
  set_time_limit(3m)
  tab = open_free_play()
  stroke(tab, [(18, 6)])
  stroke(tab, [(18, 7)])
  tab.click("Undo")
  before = saved_text(tab)
  tab.press_in("Make a puzzle", "enter")
  expect tab.is_focused(bath())

  // The first arrow only shows the cursor, at (15, 6).
  for key in ["down", "left", "left", "down", "down"] { tab.press(key) }
  expect tab.texts(css("#cursor")) == ["Column 14, row 9: quay, stuck down."]
  for key in ["enter", "delete", "ctrl+z", "ctrl+shift+z", "l"] {
    tab.press(key)
    expect tab.texts(css("#cursor")) == ["Column 14, row 9: quay, loose."]
    expect saved_text(tab) == before
  }

  helpers.point_at(tab, 13, 9)
  tab.right_click(bath())
  tab.press_in("Back to free play", "enter")
  expect tab.is_focused("Make a puzzle") and saved_text(tab) == before
  expect tab.is_enabled("Undo") and tab.is_enabled("Redo")
}

test "one finger loosens what it crosses, and loose pieces look unlike stuck ones" {
  set_time_limit(3m)
  tab = open_free_play()
  tab.click("Make a puzzle")
  finger_on(tab, 20, 0)
  slide_to(tab, 21, 0)
  tab.cancel_touch()
  expect toy_box(tab)[..2] == ["× 2", "× 2"]
  wait(1s)
  for (loose, stuck) in [(20.3, 18.3), (21.3, 23.3)] {
    expect color_at(tab, loose, 0.2).r > color_at(tab, stuck, 0.2).r + 70
  }
}

test "another tab's work in free play doesn't change a puzzle that's being made" {
  set_time_limit(3m)
  (maker, other) = (make_the_gap(), open_game())
  before = waves(maker)
  other.click("Lazy")
  other.click("Start over")
  wait(250ms)
  expect link_in(maker) == link_to("Mind the gap") and waves(maker) == before
  maker.click("2")
  expect title(maker) == "The innocent basin"
}

test "a good link takes the maker's place, and a bad one leaves it open" {
  tab = open_free_play()
  tab.click("Make a puzzle")
  tab.visit("/#puzzle-")
  expect title(tab) == "Make a puzzle"
  tab.visit(link_to("Mind the gap"))
  expect title(tab) == "Mind the gap" and not tab.is_visible("Make a puzzle")
}

fn invite_only(tab: BrowserTab, names: [Str]) {
  for guest in whole_fleet { tab.click(guest.name) }
  expect score(tab)[0] == "Invite a guest." and tab.count(css(".guest")) == 0
  for name in names { tab.click(name) }
}

fn make_from_the_port(names: [Str]) -> BrowserTab {
  tab = open_free_play()
  tab.click("Make a puzzle")
  tab.type("Name", "The port")
  invite_only(tab, names)
  tab
}

fn guests(tab: BrowserTab) -> List<Text> {
  tab.texts(css(".guest h3")).map(heading => "{heading.cut(' ').0}")
}

test "which jetties are loose settles a tie, for the maker and for the player" {
  set_time_limit(3m)
  tab = make_from_the_port(["Pip", "Tuck", "Duchess"])
  dinghy_jetty = (19, 1)
  tug_jetty = (14, 9)
  for jetty in [dinghy_jetty, tug_jetty, dinghy_jetty] {
    expect score(tab)[0] == unhappy and waves(tab) == ["8 mm", "10 mm"]
    expect tab.texts(css(".guest p"))[2] == "Every berth that fits is taken."
    stroke(tab, [jetty])
  }

  expect score(tab) == [ready, "Par is 1."] and waves(tab) == ["8 mm", "8 mm", "10 mm"]
  tab.click("Try it")
  expect score(tab)[0] == "2 of 3 happy" and waves(tab) == ["8 mm", "10 mm"]
  expect tab.texts(css(".tool[id]")) == ["Tug jetty 1 left"]
  stroke(tab, [(14, 9)])
  expect pieces_left(tab) == ["0 left"]

  tab.click("Free play")
  tab.click("Make a puzzle")
  expect guests(tab) == ["Pip", "Tuck", "Duchess"] and score(tab) == [ready, "Par is 1."]
}

test "the guests are put in order by the keys, by a drag or by taps" {
  set_time_limit(3m)
  tab = make_from_the_port(["Luna", "Kai"])
  expect guests(tab) == ["Luna", "Kai"] and waves(tab) == ["104 mm", "67 mm"]
  expect score(tab)[0] == unhappy
  tab.focus("Move Kai")
  for key in ["space", "up", "space"] { tab.press(key) }
  expect guests(tab) == ["Kai", "Luna"] and waves(tab) == ["104 mm", "67 mm"]
  expect score(tab)[0] == already_solved
  wait(1s)
  tab.drag("Move Kai", "Move Luna")
  expect guests(tab) == ["Luna", "Kai"]
  wait(1s)
  tab.tap("Move Kai")
  tab.tap("Move Luna")
  expect guests(tab) == ["Kai", "Luna"]
}

test "a puzzle's cards are in its maker's order, even with a surfer ahead of a boat" {
  set_time_limit(3m)
  tab = make_from_the_port(["Kai", "Duchess"])
  stroke(tab, [(15, 1)])
  expect guests(tab) == ["Kai", "Duchess"] and waves(tab) == ["104 mm", "10 mm"]
  tab.click("Try it")
  expect guests(tab) == ["Kai", "Duchess"] and score(tab)[0] == "1 of 2 happy"
}

// The corners of a drag that goes up and down each of these columns in turn.
fn sweep(from: Int, to: Int) -> List<(Int, Int)> {
  var corners = List<(Int, Int)>()
  for x in from..=to {
    corners.extend(if x % 2 == 0 { [(x, 11), (x, 0)] } else { [(x, 0), (x, 11)] })
  }

  corners
}

test "a bath that's full of loose pieces makes a link, under a name that needs escaping" {
  set_time_limit(5m)
  name = "<b>Zoë’s</b> 100% wild & wet #1? 🦆"
  tab = open_free_play()
  tab.click("Start over")
  stroke(tab, sweep(8, 15))
  tab.click(css("#tool-sponge"))
  stroke(tab, sweep(16, 23))
  tab.click("Lift out")
  stroke(tab, [(8, 5)])
  tab.click("Make a puzzle")
  tab.type("Name", name)
  invite_only(tab, ["Luna"])
  expect waves(tab) == ["83 mm"]
  stroke(tab, sweep(8, 23))
  link = link_in(tab)
  expect link.size <= 1500
  tab.close()

  friend = open_at(link, browser: "friend")
  expect title(friend) == name and listed(friend) == [(name, "Par 191")]
  expect waves(friend) == ["29 mm"] and pieces_left(friend) == ["190 left", "192 left"]
  expect score(friend) == ["0 of 1 happy", "0 pieces used. Par is 191, for a star."]
  expect [8, 16].map(x => helpers.look_of(friend, x, 2)) == ["water", "water"]
}

test "the maker opens with its name in sight, however far down the page its button was" {
  tab = open_free_play()
  tab.resize(900, 700)
  tab.click("Make a puzzle")
  wait(1s)
  expect 0.0 <= tab.bounding_box("Name").y < 700.0
}
