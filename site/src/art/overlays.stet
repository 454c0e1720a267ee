// What the judging found, and which pieces are stuck down, laid over the bath.
import browser
import ../rules/grid { Tile, all_tiles, first_open_column }
import ../rules/harbor { Harbor }
import ../rules/verdict { Verdict }
import ./shapes { Pen, disc, ink, line, outline, placed_at, slab, write }
import ./stage { Stage }

pub fn draw_wave_map(pen: Pen, verdict: Verdict) {
  for tile in mapped_tiles(verdict) {
    (x, y) = tile.square(1).middle()
    slab(pen, x - 0.48, y - 0.48, 0.96, 0.96, 0.12, heat_color(verdict.waves.at(tile)))
  }
}

// These go on top of everything. Each is at the foot of its tile, so that a toy shows above it.
pub fn draw_wave_numbers(pen: Pen, stage: Stage, verdict: Verdict) {
  for tile in mapped_tiles(verdict) {
    waves = verdict.waves.at(tile)
    (x, y) = tile.square(1).middle()
    placed_at(pen, x, y, () => {
      stage.turn_upright(pen)
      pen.translate(0, 0.28)
      width = if waves < 100 { 0.66 } else { 0.94 }
      slab(pen, -width / 2.0, -0.2, width, 0.4, 0.1, heat_color(waves))
      write(pen, "{waves}", 0.4, if waves < 30 { ink } else { "#ffffff" })
    })
  }
}

fn mapped_tiles(verdict: Verdict) -> List<Tile> {
  all_tiles().filter(tile => tile.x >= first_open_column and verdict.ground.at(tile) == :water)
}

fn heat_color(waves: Int) -> Str {
  match waves {
    0..=4 => "#f6fff8"
    5..=9 => "#c9f2d9"
    10..=12 => "#a6e3d4"
    13..=19 => "#8ccbe8"
    20..=29 => "#86a8e8"
    30..=44 => "#6a6fd6"
    45..=59 => "#7444b8"
    60..=79 => "#7a2288"
    else => "#4d0d4f"
  }
}

// Hatches the water that a boat can't get to.
pub fn draw_out_of_reach(pen: Pen, tiles: [Tile]) {
  pen.begin_path()
  for tile in tiles {
    (x, y) = (F64(tile.x), F64(tile.y))
    for (from, to) in [(0.0, 0.5), (0.0, 1.0), (0.5, 1.0)] {
      pen.move_to(x + from, y + to)
      pen.line_to(x + to, y + from)
    }
  }

  outline(pen, 0.07, "rgb(23 56 74 / 0.25)")
}

// A stuck piece is grayed and screwed down. A loose one keeps its colors, and is ringed in white.
pub fn draw_looseness(pen: Pen, harbor: Harbor) {
  for fixture in harbor.fixtures {
    body = fixture.body()
    (x, y) = body.middle()
    slab(
      pen,
      F64(body.x),
      F64(body.y),
      F64(body.width),
      F64(body.height),
      0.1,
      "rgb(88 104 116 / 0.62)",
    )
    disc(pen, x, y, 0.17, "#d5dde2")
    line(pen, (x - 0.08, y + 0.08), (x + 0.08, y - 0.08), 0.06, ink)
  }

  for piece in harbor.placed {
    body = piece.body()
    pen.begin_path()
    pen.round_rect(body.x, body.y, body.width, body.height, 0.25)
    outline(pen, 0.24, "#14804f")
    outline(pen, 0.12, "#ffffff")
  }
}
