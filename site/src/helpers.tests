// Steps that the page tests share. Places are given in tiles, as on a wide screen.
import test_tabs { BrowserTab, TestColor, css, open_blank_tab, open_tab, wait }

pub fn bath() -> Text { css("#bath") }

pub fn open_game() -> BrowserTab {
  tab = open_tab("/")
  tab.set_frame_rate(4)
  tab
}

pub fn open_with_saved(text: Str, has_touch: Bool = false) -> BrowserTab {
  tab = open_blank_tab()
  if has_touch { tab.add_touch_screen() }
  tab.store(:local, "bathtub-harbor", text)
  tab.visit("/")
  tab.set_frame_rate(4)
  tab
}

// The canvas is 28 tiles long, and the water begins 2 tiles along it and 1.25 down.
pub fn pixel_of(tab: BrowserTab, x: F64, y: F64) -> (F64, F64) {
  scale = tab.bounding_box(bath()).width / 28.0
  ((x + 2.0) * scale, (y + 1.25) * scale)
}

pub fn color_at(tab: BrowserTab, x: F64, y: F64) -> TestColor {
  (across, down) = pixel_of(tab, x, y)
  tab.color_at(bath(), across, down)
}

// What a tile looks like near its corner, where nothing stands on top of a piece.
pub fn look_of(tab: BrowserTab, x: Int, y: Int) -> Text {
  color = color_at(tab, F64(x) + 0.15, F64(y) + 0.15)
  if color.b >= color.r { "water" } else if color.g < 170 { "quay" } else { "sponge" }
}

pub fn point_at(tab: BrowserTab, x: Int, y: Int) {
  (across, down) = pixel_of(tab, F64(x) + 0.5, F64(y) + 0.5)
  tab.point_at(bath(), across, down)
}

// Presses at the first tile, drags through the others, and lets go.
pub fn stroke(tab: BrowserTab, tiles: [(Int, Int)]) {
  for i, (x, y) in tiles {
    point_at(tab, x, y)
    if i == 0 { tab.pointer_down() }
  }

  tab.pointer_up()
}

pub fn pieces_left(tab: BrowserTab) -> List<Text> { tab.texts(css(".tool[id] small")) }
