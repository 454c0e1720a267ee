// What the judging found, laid over the water.
import browser
import ../rules/grid { Tile, all_tiles, first_open_column }
import ../rules/verdict { Verdict }
import ./shapes { Pen, ink, outline, placed_at, slab, write }
import ./stage { Stage }

pub fn draw_wave_map(pen: Pen, stage: Stage, verdict: Verdict) {
  for tile in all_tiles() {
    if tile.x < first_open_column { continue }
    waves = verdict.waves.at(tile)
    (x, y) = tile.square(1).middle()
    placed_at(pen, x, y, () => {
      stage.turn_upright(pen)
      slab(pen, -0.48, -0.48, 0.96, 0.96, 0.12, heat_color(waves))
      write(pen, "{waves}", 0.34, if waves < 30 { ink } else { "#ffffff" })
    })
  }
}

fn heat_color(waves: Int) -> Str {
  match waves {
    0..=4 => "#f6fff8e6"
    5..=9 => "#c9f2d9e6"
    10..=12 => "#a6e3d4e6"
    13..=19 => "#8ccbe8e6"
    20..=29 => "#86a8e8e6"
    30..=44 => "#6a6fd6e6"
    45..=59 => "#7444b8e6"
    60..=79 => "#7a2288e6"
    else => "#4d0d4fe6"
  }
}

// Hatches the water that a boat can't get to.
pub fn draw_out_of_reach(pen: Pen, tiles: [Tile]) {
  pen.begin_path()
  for tile in tiles {
    (x, y) = (F64(tile.x), F64(tile.y))
    for (from, to) in [(0.0, 0.5), (0.0, 1.0), (0.5, 1.0)] {
      pen.move_to(x + from, y + to)
      pen.line_to(x + to, y + from)
    }
  }

  outline(pen, 0.07, "rgb(23 56 74 / 0.25)")
}
