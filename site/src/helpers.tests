// Steps that the page tests share. Places are given in tiles, as on a wide screen.
import test_tabs { BrowserTab, TestColor, css, open_blank_tab, open_tab, wait }
import ./rules/design { Design, mind_the_gap }
import ./rules/links { code_of }

pub fn bath() -> Text { css("#bath") }

pub fn open_game() -> BrowserTab {
  tab = open_tab("/")
  tab.set_frame_rate(4)
  tab
}

pub fn open_with_saved(text: Str, has_touch: Bool = false) -> BrowserTab {
  tab = open_blank_tab()
  if has_touch { tab.add_touch_screen() }
  tab.store(:local, "bathtub-harbor", text)
  tab.visit("/")
  tab.set_frame_rate(4)
  tab
}

// The canvas is 28 tiles long, and the water begins 2 tiles along it and 1.25 down.
pub fn pixel_of(tab: BrowserTab, x: F64, y: F64) -> (F64, F64) {
  scale = tab.bounding_box(bath()).width / 28.0
  ((x + 2.0) * scale, (y + 1.25) * scale)
}

pub fn color_at(tab: BrowserTab, x: F64, y: F64) -> TestColor {
  (across, down) = pixel_of(tab, x, y)
  tab.color_at(bath(), across, down)
}

// What a tile looks like near its corner, where nothing stands on top of a piece.
pub fn look_of(tab: BrowserTab, x: Int, y: Int) -> Text {
  color = color_at(tab, F64(x) + 0.15, F64(y) + 0.15)
  if color.b >= color.r { "water" } else if color.g < 170 { "quay" } else { "sponge" }
}

pub fn point_at(tab: BrowserTab, x: Int, y: Int) {
  (across, down) = pixel_of(tab, F64(x) + 0.5, F64(y) + 0.5)
  tab.point_at(bath(), across, down)
}

// Presses at the first tile, drags through the others, and lets go.
pub fn stroke(tab: BrowserTab, tiles: [(Int, Int)]) {
  for i, (x, y) in tiles {
    point_at(tab, x, y)
    if i == 0 { tab.pointer_down() }
  }

  tab.pointer_up()
}

// Puts a finger on the middle of a tile, whether the bath lies flat or stands on end.
pub fn finger_on(tab: BrowserTab, x: Int, y: Int, finger: Int = 1) {
  (across, down) = middle_of(tab, x, y)
  tab.finger_down(bath(), across, down, finger: finger)
}

pub fn slide_to(tab: BrowserTab, x: Int, y: Int, finger: Int = 1) {
  (across, down) = middle_of(tab, x, y)
  tab.finger_move(bath(), across, down, finger: finger)
}

fn middle_of(tab: BrowserTab, x: Int, y: Int) -> (F64, F64) {
  canvas = tab.bounding_box(bath())
  scale = max(canvas.width, canvas.height) / 28.0
  (along, across) = ((F64(x) + 2.5) * scale, (F64(y) + 1.75) * scale)
  if canvas.width > canvas.height { (along, across) } else { (canvas.width - across, along) }
}

pub fn pieces_left(tab: BrowserTab) -> List<Text> { tab.texts(css(".tool[id] small")) }

pub fn score(tab: BrowserTab) -> List<Text> { tab.texts(css(".score h3, .score p")) }

pub fn title(tab: BrowserTab) -> Text { tab.texts(css("hgroup h2"))[0] }

// The waves on each card, of those guests that have a place.
pub fn waves(tab: BrowserTab) -> List<Text> { tab.texts(css(".waves")) }

pub fn saved_text(tab: BrowserTab) -> Text? { tab.stored(:local, "bathtub-harbor") }

pub fn link_to(name: Str, design: Design = mind_the_gap()) -> Text { "/#{code_of(name, design)}" }

// The link that's shown, from its path on.
pub fn link_in(tab: BrowserTab) -> Text { "/" + (tab.value("Link").cut_last('/').1 else "") }

// The name and par in each row of the list, which this opens and closes.
pub fn listed(tab: BrowserTab) -> List<(Text, Text)> {
  tab.click("Puzzles")
  (names, pars) = (tab.texts(css(".puzzles .name")), tab.texts(css(".puzzles small")))
  tab.click("Close")
  List.filled_by(names.size, row => (names[row], pars[row]))
}

// Opens a link in a new tab, as a friend would.
pub fn open_at(link: Str, browser: Str = "tab") -> BrowserTab {
  tab = open_tab(link, browser: browser)
  tab.set_frame_rate(4)
  tab
}
