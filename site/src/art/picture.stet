// Paints the bath and the port in it, from the bottom up.
import browser
import math { tau }
import ../rules/grid { first_harbor_column, rows }
import ../scene { Scene }
import ./bather { draw_bather }
import ./port { at_piece, draw_piece, draw_trimmings, draw_underside }
import ./shapes { Pen, disc, outline }
import ./tub { draw_taps, draw_tub, draw_water }

const drift_seconds = 0.4
const splash_seconds = 0.7

pub fn draw_bath(pen: Pen, easel: OffscreenCanvas, scene: Scene) {
  draw_tub(pen)
  draw_water(pen, easel, scene.water)
  draw_buoys(pen, scene)
  draw_bather(pen, scene.slide())
  draw_taps(pen)
}

// The buoys mark where building may begin.
fn draw_buoys(pen: Pen, scene: Scene) {
  for row in 1..rows {
    (x, y) = scene.swayed(F64(first_harbor_column) - 0.15, F64(row))
    disc(pen, x, y, 0.12, "#ffffff")
    disc(pen, x, y, 0.08, "#f0584b")
  }
}

pub fn draw_port(pen: Pen, scene: Scene) {
  for (piece, age) in scene.pieces {
    if age < splash_seconds {
      at_piece(pen, piece, 0.0, () => draw_splash(pen, age / splash_seconds))
    }

    at_piece(pen, piece, drift_at(age), () => draw_underside(pen, piece))
  }

  for (piece, age) in scene.pieces {
    if age >= drift_seconds { at_piece(pen, piece, 0.0, () => draw_piece(pen, piece)) }
  }

  for (piece, age) in scene.pieces {
    if age < drift_seconds { continue }
    at_piece(pen, piece, 0.0, () => draw_trimmings(pen, piece, scene.water.ground, scene.seconds))
  }
}

// A piece that's being dropped in passes over whatever is beside its place, and that may be a toy.
pub fn draw_falling_pieces(pen: Pen, scene: Scene) {
  for (piece, age) in scene.pieces {
    if age < drift_seconds {
      at_piece(pen, piece, drift_at(age), () => draw_piece(pen, piece))
    }
  }
}

fn drift_at(age: F64) -> F64 { max(1.0 - age / drift_seconds, 0.0).pow(2.0) }

fn draw_splash(pen: Pen, progress: F64) {
  pen.begin_path()
  pen.arc(0, 0, 0.5 + progress * 0.6, 0, tau)
  outline(pen, 0.12, "rgb(255 255 255 / {(1.0 - progress).to_fixed(2)})")
}
