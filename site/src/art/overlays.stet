// What the judging found, laid over the water.
import browser
import ../rules/grid { Tile, all_tiles, first_open_column }
import ../rules/verdict { Verdict }
import ./shapes { Pen, ink, outline, placed_at, slab, write }
import ./stage { Stage }

pub fn draw_wave_map(pen: Pen, stage: Stage, verdict: Verdict) {
  for tile in all_tiles() {
    if tile.x < first_open_column { continue }
    waves = verdict.waves.at(tile)
    (x, y) = tile.square(1).middle()
    placed_at(pen, x, y, () => {
      stage.turn_upright(pen)
      slab(pen, -0.48, -0.48, 0.96, 0.96, 0.12, heat_color(waves))
      write(pen, "{waves}", 0.34, if waves < 45 { ink } else { "#ffffff" })
    })
  }
}

fn heat_color(waves: Int) -> Str {
  match waves {
    0..=4 => "#dffbf0e6"
    5..=9 => "#a9e5c3e6"
    10..=12 => "#d8eda0e6"
    13..=19 => "#ffe58ae6"
    20..=29 => "#ffbf69e6"
    30..=44 => "#fa8c5ce6"
    45..=59 => "#d63e46e6"
    60..=79 => "#a3205ce6"
    else => "#5e1466e6"
  }
}

// Hatches the water that a boat can't get to.
pub fn draw_out_of_reach(pen: Pen, tiles: [Tile]) {
  pen.begin_path()
  for tile in tiles {
    (x, y) = (F64(tile.x), F64(tile.y))
    for (from, to) in [(0.0, 0.5), (0.0, 1.0), (0.5, 1.0)] {
      pen.move_to(x + from, y + to)
      pen.line_to(x + to, y + from)
    }
  }

  outline(pen, 0.07, "rgb(23 56 74 / 0.25)")
}
