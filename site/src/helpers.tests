// Steps that the page tests share. Places are given in tiles, which count from 0, whether the
// bath lies flat or stands on end.
import json
import test_tabs { BoundingBox, BrowserTab, TestColor, css, open_blank_tab, open_tab, wait }
import ./rules/design { Design, mind_the_gap }
import ./rules/grid { Area }
import ./rules/levels { Level }
import ./rules/links { code_of }
import ./rules/pieces { Piece }
import ./rules/progress { Progress }

pub fn bath() -> Text { css("#bath") }

pub fn open_game() -> BrowserTab {
  tab = open_tab("/")
  tab.set_frame_rate(4)
  tab
}

pub fn open_with_saved(text: Str, has_touch: Bool = false) -> BrowserTab {
  tab = open_blank_tab()
  if has_touch { tab.add_touch_screen() }
  tab.store(:local, "bathtub-harbor", text)
  tab.visit("/")
  tab.set_frame_rate(4)
  tab
}

pub fn open_with(progress: Progress, has_touch: Bool = false) -> BrowserTab {
  open_with_saved(json.encode(progress), has_touch: has_touch)
}

// A save that has a level on show, with these pieces in it.
pub fn left_in(level: Level, pieces: [Piece]) -> Progress {
  var progress = Progress { last_level: level.id }
  progress.harbors[level.id] = pieces
  progress
}

// The canvas is 28 tiles long, and the water begins 2 tiles along it and 1.25 across. When the bath
// stands on end, its rows run from right to left.
fn pixel_of(canvas: BoundingBox, x: F64, y: F64) -> (F64, F64) {
  scale = max(canvas.width, canvas.height) / 28.0
  (along, across) = ((x + 2.0) * scale, (y + 1.25) * scale)
  if canvas.width > canvas.height { (along, across) } else { (canvas.width - across, along) }
}

// Where some tiles are on the screen.
pub fn box_of(tab: BrowserTab, area: Area) -> BoundingBox {
  canvas = tab.bounding_box(bath())
  from = pixel_of(canvas, F64(area.x), F64(area.y))
  to = pixel_of(canvas, F64(area.x + area.width), F64(area.y + area.height))
  BoundingBox {
    x: canvas.x + min(from.0, to.0),
    y: canvas.y + from.1,
    width: (to.0 - from.0).abs(),
    height: to.1 - from.1,
  }
}

pub fn color_at(tab: BrowserTab, x: F64, y: F64) -> TestColor {
  (across, down) = pixel_of(tab.bounding_box(bath()), x, y)
  tab.color_at(bath(), across, down)
}

// What a tile looks like near its corner, where nothing stands on top of a piece.
pub fn look_of(tab: BrowserTab, x: Int, y: Int) -> Text {
  color = color_at(tab, F64(x) + 0.15, F64(y) + 0.15)
  if color.b >= color.r { "water" } else if color.g < 170 { "quay" } else { "sponge" }
}

pub fn point_at(tab: BrowserTab, x: Int, y: Int) {
  (across, down) = pixel_of(tab.bounding_box(bath()), F64(x) + 0.5, F64(y) + 0.5)
  tab.point_at(bath(), across, down)
}

// Presses at the first tile, drags through the others, and lets go.
pub fn stroke(tab: BrowserTab, tiles: [(Int, Int)]) {
  for i, (x, y) in tiles {
    point_at(tab, x, y)
    if i == 0 { tab.pointer_down() }
  }

  tab.pointer_up()
}

pub fn finger_on(tab: BrowserTab, x: Int, y: Int, finger: Int = 1) {
  (across, down) = pixel_of(tab.bounding_box(bath()), F64(x) + 0.5, F64(y) + 0.5)
  tab.finger_down(bath(), across, down, finger: finger)
}

pub fn slide_to(tab: BrowserTab, x: Int, y: Int, finger: Int = 1) {
  (across, down) = pixel_of(tab.bounding_box(bath()), F64(x) + 0.5, F64(y) + 0.5)
  tab.finger_move(bath(), across, down, finger: finger)
}

pub fn touch(tab: BrowserTab, x: Int, y: Int) {
  finger_on(tab, x, y)
  tab.finger_up()
}

pub fn pieces_left(tab: BrowserTab) -> List<Text> { tab.texts(css(".tool[id] small")) }

pub fn score(tab: BrowserTab) -> List<Text> { tab.texts(css(".score h3, .score p")) }

pub fn title(tab: BrowserTab) -> Text { tab.texts(css("hgroup h2"))[0] }

// The waves on each card, of those guests that have a place.
pub fn waves(tab: BrowserTab) -> List<Text> { tab.texts(css(".waves")) }

pub fn saved_text(tab: BrowserTab) -> Text? { tab.stored(:local, "bathtub-harbor") }

pub fn progress_in(tab: BrowserTab) -> Progress {
  json.decode<Progress>(saved_text(tab) else return Progress {})
}

pub fn link_to(name: Str, design: Design = mind_the_gap()) -> Text { "/#{code_of(name, design)}" }

pub fn code_in(link: Str) -> Text { link.strip_prefix("/#") else panic("that's no link") }

// The link that's shown, from its path on.
pub fn link_in(tab: BrowserTab) -> Text { "/" + (tab.value("Link").cut_last('/').1 else "") }

// The name and par in each row of the list, which this opens and closes.
pub fn listed(tab: BrowserTab) -> List<(Text, Text)> {
  tab.click("Puzzles")
  (names, pars) = (tab.texts(css(".puzzles .name")), tab.texts(css(".puzzles small")))
  tab.click("Close")
  List.filled_by(names.size, row => (names[row], pars[row]))
}

// Opens a link in a new tab, as a friend would.
pub fn open_at(link: Str, browser: Str = "tab") -> BrowserTab {
  tab = open_tab(link, browser: browser)
  tab.set_frame_rate(4)
  tab
}
