// Quay blocks, sponges and jetties.
import browser
import math { pi, tau }
import ../rules/grid { Direction, Grid, Tile }
import ../rules/harbor { Ground }
import ../rules/pieces { Kind, Piece, one }
import ./shapes { Pen, disc, fill_canvas, line, outline, placed_at, scatter, shadow, slab }

// Draws with the pen in the middle of a piece's body, and turned so that the piece faces east.
// `drift` is 1 for a piece that has just been dropped in, and 0 once it has locked into place.
pub fn at_piece(pen: Pen, piece: Piece, drift: F64, draw: fn()) {
  (x, y) = piece.body().middle()
  placed_at(pen, x - drift * 0.9, y - drift * 0.3, () => {
    pen.rotate(drift * -0.6 + if piece.kind.is_jetty { angle_of(piece.facing) } else { 0.0 })
    draw()
  })
}

fn angle_of(direction: Direction) -> F64 { F64(direction.dy).atan2(F64(direction.dx)) }

// What lies on the water under and beside a piece, which is its shadow and its berth.
pub fn draw_underside(pen: Pen, piece: Piece) {
  length = F64(piece.kind.length)
  if not piece.kind.is_jetty {
    slab(pen, -0.57, -0.57, 1.14, 1.14, 0.2, "#d9f4fb")
    slab(pen, -0.42, -0.36, 1.06, 1.08, 0.16, shadow)
    return
  }

  slab(pen, -0.32, 0.16 - length / 2.0, 0.86, length, 0.1, shadow)
  slab(pen, 0.55, 0.05 - length / 2.0, length - 0.1, length - 0.1, 0.2, "rgb(255 255 255 / 0.16)")
  pen.set_line_dash([0.1, 0.16])
  outline(pen, 0.06, "rgb(13 70 100 / 0.75)")
}

pub fn draw_piece(pen: Pen, piece: Piece) {
  match piece.kind {
    :quay => draw_quay(pen, piece.tile)
    :sponge => draw_sponge(pen, piece.tile)
    else => draw_jetty(pen, piece.kind.length)
  }
}

fn seed_of(tile: Tile) -> Int { tile.x * 173 + tile.y * 31 }

// Neighbors differ in color, so that their joints show.
fn quay_color(tile: Tile) -> Str {
  if (tile.x + tile.y) % 2 == 0 { "#ee6f57" } else { "#f78f6f" }
}

fn draw_quay(pen: Pen, tile: Tile) {
  slab(pen, -0.5, -0.5, 1.0, 1.1, 0.12, "#b6432f")
  slab(pen, -0.5, -0.5, 1.0, 1.0, 0.12, quay_color(tile))
}

fn draw_sponge(pen: Pen, tile: Tile) {
  slab(pen, -0.53, -0.45, 1.06, 1.06, 0.2, "#dba526")
  slab(pen, -0.53, -0.53, 1.06, 1.06, 0.2, "#ffdb5c")
  for i in 0..7 {
    seed = seed_of(tile) + i * 7
    (angle, reach) = (F64(i) * 2.4 + scatter(seed), 0.12 + F64(i) * 0.042)
    disc(pen, angle.cos() * reach, angle.sin() * reach, 0.03 + scatter(seed + 1) * 0.06, "#e9b535")
  }
}

fn draw_jetty(pen: Pen, length: Int) {
  half = F64(length) / 2.0
  for x in [-0.25, 0.25] { line(pen, (x, 0.1 - half), (x, half - 0.1), 0.12, "#6d4426") }
  for plank in 0..length * 4 {
    color = if plank % 2 == 0 { "#cf9a5f" } else { "#bd8449" }
    slab(pen, -0.43, F64(plank) / 4.0 - half + 0.015, 0.86, 0.22, 0.04, color)
  }

  for y in [0.12 - half, half - 0.12] {
    disc(pen, 0.42, y, 0.12, "#5b381f")
    disc(pen, 0.42, y, 0.06, "#f4e6cf")
  }
}

// The knobs that lock a block to its neighbors, and whatever stands on top of the piece.
pub fn draw_trimmings(pen: Pen, piece: Piece, ground: Grid<Ground>, seconds: F64) {
  luck = scatter(seed_of(piece.tile))
  if piece.kind == :sponge and luck < 0.2 { draw_parasol(pen, luck) }
  if piece.kind != :quay { return }
  joints =
    Direction.all.filter(side => piece.tile.next(side) is some(next) and ground.at(next) != :water)
  for side in joints {
    is_socket =
      side.dx + side.dy < 0 and piece.tile.next(side) is some(next) and ground.at(next) == :quay
    if not is_socket {
      disc(pen, F64(side.dx) * 0.56, F64(side.dy) * 0.56, 0.14, quay_color(piece.tile))
    }
  }

  is_by_the_side = piece.tile.neighbors().size < 4
  if joints.size == 1 and not is_by_the_side {
    draw_lighthouse(pen, seconds + luck * tau)
  } else if luck < 0.4 {
    draw_cottage(pen, luck)
  } else {
    draw_bollard(pen)
  }
}

fn draw_bollard(pen: Pen) {
  disc(pen, 0.02, 0.04, 0.11, "#b6432f")
  disc(pen, 0.0, 0.0, 0.1, "#ffd9c4")
}

fn wedge(pen: Pen, radius: F64, from: F64, to: F64, color: Str) {
  pen.fill_style = color
  pen.begin_path()
  pen.move_to(0, 0)
  pen.arc(0, 0, radius, from, to)
  pen.fill()
}

fn draw_lighthouse(pen: Pen, angle: F64) {
  disc(pen, 0.06, 0.09, 0.33, "#b6432f")
  disc(pen, 0.0, 0.0, 0.33, "#ffffff")
  disc(pen, 0.0, 0.0, 0.22, "#27507f")
  wedge(pen, 0.48, angle - 0.35, angle + 0.35, "rgb(255 230 110 / 0.85)")
  disc(pen, 0.0, 0.0, 0.11, "#ffe66e")
}

fn draw_cottage(pen: Pen, luck: F64) {
  (sunny, shady) = if luck < 0.2 { ("#5d8fc4", "#3a6aa0") } else { ("#fff6e6", "#e5d3b8") }
  slab(pen, -0.2, -0.16, 0.54, 0.5, 0.05, "#b6432f")
  slab(pen, -0.27, -0.25, 0.54, 0.5, 0.05, shady)
  slab(pen, -0.27, -0.25, 0.54, 0.25, 0.04, sunny)
  slab(pen, 0.07, -0.18, 0.11, 0.11, 0.02, "#7a3a2a")
}

fn draw_parasol(pen: Pen, luck: F64) {
  color = if luck < 0.1 { "#f2607f" } else { "#1fa58f" }
  disc(pen, 0.07, 0.1, 0.36, "#dba526")
  disc(pen, 0.0, 0.0, 0.36, "#ffffff")
  for i in 0..4 {
    wedge(pen, 0.36, F64(i) * pi / 2.0, F64(i) * pi / 2.0 + pi / 4.0, color)
  }
}

// Fills a small canvas with one piece, for its button.
pub fn draw_sample(canvas: HTMLCanvasElement, kind: Kind) {
  pen = canvas.get_context("2d") else return
  fill_canvas(pen, if kind.is_jetty { 1.2 + F64(kind.length) * 0.65 } else { 1.35 })
  draw_piece(pen, one(kind, 0, 0))
  if kind == :quay { draw_bollard(pen) }
}
