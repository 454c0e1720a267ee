import test_tabs { BrowserTab, css, wait }
import ./helpers { color_at, open_game, stroke }
import ./rules/grid { Area, Tile }
import ./rules/guests { Outcome, duchess, kai, pip, tuck }
import ./rules/harbor { Harbor, ToyBox }
import ./rules/levels { levels }
import ./rules/pieces { Piece, line_of }
import ./rules/survey { survey }

with test_tabs

fn remarks(tab: BrowserTab) -> List<Text> { tab.texts(css(".guest p")) }

// This runs as machine code and the page runs as Wasm, so it also shows that the two agree.
fn waves_at_pips_berth(added: List<Piece>) -> Text {
  ground = Harbor(levels[0].fixtures + added, ToyBox {}).ground()
  "{survey(ground, :steady).at(Tile { x: 19, y: 9 })} mm"
}

test "a wall calms the berth, which the card and the tag both show" {
  tab = open_game()
  wait(1s)
  expect tab.texts(css(".waves")) == [waves_at_pips_berth([])]
  expect remarks(tab) == ["Seasick. Wants 9 mm or less."]
  rough_tag = color_at(tab, 18.9, 8.68)
  expect rough_tag.r > 2 * rough_tag.g

  stroke(tab, [(16, 10), (16, 6)])
  wait(1s)
  expect tab.texts(css(".waves")) == [waves_at_pips_berth(line_of(:quay, (16, 10), (16, 6)))]
  expect remarks(tab) == ["Snug! Likes 9 mm or less."]
  calm_tag = color_at(tab, 18.9, 8.68)
  expect calm_tag.g > 2 * calm_tag.r and calm_tag.g > calm_tag.b
}

test "the gauge ends inside its shaded part just when the guest is happy" {
  tab = open_game()
  expect tab.bounding_box(css(".reading")).width > tab.bounding_box(css(".wish")).width
  stroke(tab, [(16, 10), (16, 6)])
  expect tab.bounding_box(css(".reading")).width < tab.bounding_box(css(".wish")).width
}

test "a boat says what's keeping it out" {
  tab = open_game()
  tab.click("3")
  expect remarks(tab) == ["Needs a tug jetty.", "Needs a dinghy jetty."]
  tab.click(css("#tool-tug_jetty"))
  stroke(tab, [(22, 0)])
  expect remarks(tab)[1] == "Every berth that fits is taken."
  tab.click(css("#tool-quay"))
  stroke(tab, [(15, 3), (15, 7)])
  expect remarks(tab)[0] == "Needs a way in, 2 tiles wide." and tab.count(css(".waves")) == 1
  stroke(tab, [(15, 8)])
  expect remarks(tab)[1] == "Needs a way in, 1 tile wide." and tab.count(css(".waves")) == 0
}

test "a slanting wall pleases the surfer, and one that shuts the harbor doesn't" {
  tab = open_game()
  tab.click("4")
  expect remarks(tab) == ["Bored. Wants 80 mm or more."]
  stroke(tab, [(15, 0), (8, 11)])
  expect remarks(tab) == ["Stoked! Likes 80 mm or more."]
  tab.click("Start over")
  stroke(tab, [(7, 0), (7, 11)])
  expect remarks(tab) == ["Can’t get to any surf."]
}

test "a surfer who's crowded out by another isn't said to be shut out" {
  tab = open_game()
  tab.click("8")

  // This leaves two tiles of surf, side by side.
  stroke(tab, [(7, 2), (7, 11)])
  stroke(tab, [(8, 0), (8, 1)])
  expect remarks(tab)[4..] == ["Bored. Wants 80 mm or more.", "All the surf in reach is taken."]
}

test "no two ways that a guest can fare are given the same words" {
  guest = each(pip, tuck, duchess, kai)
  area = Area { x: 9, y: 0, width: 3, height: 3 }
  var outcomes: List<Outcome> = [:settled(area, 0), :settled(area, 999), :no_channel, :all_taken]
  if guest.toy != :surfer { outcomes.push(:nothing_fits) }
  expect Set.of(outcomes.map(outcome => describe(Stay { guest, outcome }))).size == outcomes.size
}

test "the boat is drawn in its berth once it has sailed there" {
  tab = open_game()
  wait(1s)
  empty = color_at(tab, 19.5, 9.65)
  wait(3s)
  moored = color_at(tab, 19.5, 9.65)
  expect empty.b > 180 and moored.b < 150
}

test "a portrait is green only while its boat is seasick" {
  tab = open_game()
  seasick = tab.color_at(css(".guest canvas"), 23.0, 25.0)
  tab.click("3")
  waiting = tab.color_at(css(".guest:last-child canvas"), 23.0, 25.0)
  expect seasick.g > seasick.r and waiting.g <= waiting.r
}

// This is on the last surfer's sunglasses, and just outside its eye.
fn has_sunglasses(tab: BrowserTab) -> Bool {
  tab.color_at(css(".guest:last-child canvas"), 32.6, 21.6).r < 128
}

test "a surfer who's shut out doesn't wear the sunglasses that go with good surf" {
  tab = open_game()
  tab.click("4")
  stroke(tab, [(15, 0), (8, 11)])
  expect has_sunglasses(tab)
  tab.click("Start over")
  stroke(tab, [(7, 0), (7, 11)])
  expect not has_sunglasses(tab)
}

test "a surfer has sunglasses just while it's happy, whatever it was before" {
  set_time_limit(3m)
  tab = open_game()
  tab.click("4")
  stroke(tab, [(22, 7)])
  stroke(tab, [(23, 6)])
  stroke(tab, [(7, 0), (7, 11)])

  // These go every way between shut out, stoked and bored.
  var seen = List<Text>()
  for button in ["Undo", "Undo", "Redo", "Redo", "Start over", "Undo"] {
    tab.click(button)
    seen.push(remarks(tab)[0].first_bytes(3))
    expect has_sunglasses(tab) == (tab.count(css(".guest.happy")) == 1)
  }

  expect seen == ["Sto", "Bor", "Sto", "Can", "Bor", "Can"]
}
