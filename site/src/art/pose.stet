// Where a toy is drawn, and how large. It bobs and sways only as far as the shore leaves it room.
import ../rules/grid { Grid, Tile, columns, rows }
import ../rules/harbor { Ground }
import ../scene { Scene }
import ../voyage { Voyage }

// Quay and sponge are drawn this far past their tiles, and further at the front, which is south.
const side_overhang = 0.03
const front_overhang = 0.11

// A toy at its usual size is this much narrower than its square, on each side.
const margin = 0.08

// The whole of the toy is inside this disc, whichever way it's turned. `rise` is how far the water
// has raised it.
pub data Pose { x: F64, y: F64, radius: F64, rise: F64 }

pub fn pose_of(voyage: Voyage, scene: Scene) -> Pose {
  (ground, beam) = (scene.verdict.ground, F64(voyage.stay.guest.toy.beam))
  usual = beam / 2.0 - margin
  var (x, y) = (voyage.x, voyage.y + (front_overhang - side_overhang) / 2.0)
  (pushed_x, pushed_y) = scene.swayed(x, y)
  push = (pushed_x - x).hypot(pushed_y - y)
  slack = max(room_at(ground, x, y, usual + push) - usual, 0.0)
  share = if slack < push { slack / push } else { 1.0 }
  (x, y) = (x + (pushed_x - x) * share, y + (pushed_y - y) * share)

  // A toy on a crest or in the air is nearer the eye, so it's drawn larger.
  rise = scene.height_at(voyage.x, voyage.y).clamp(-70.0, 70.0) / beam
  bobbed = usual * (1.0 + (rise * 0.006).clamp(-0.05, 0.2))
  afloat = if voyage.hop_left > 0.0 { bobbed } else { room_at(ground, x, y, bobbed) }
  Pose { x, y, radius: afloat * (1.0 + voyage.lift() * 0.6), rise }
}

// How far it is from a point to the nearest quay, sponge or rim, up to `wanted`.
fn room_at(ground: Grid<Ground>, x: F64, y: F64, wanted: F64) -> F64 {
  to_rim = min(min(y, F64(rows) - y), F64(columns) - x) - side_overhang
  var room = min(wanted, to_rim)
  reach = wanted + front_overhang
  for row in Int(y - reach)..=Int(y + reach) {
    for column in Int(x - reach)..=Int(x + reach) {
      tile = Tile.at(column, row) else continue
      if ground.at(tile) is :water | :deck { continue }
      nearest_x = x.clamp(F64(column) - side_overhang, F64(column + 1) + side_overhang)
      nearest_y = y.clamp(F64(row) - side_overhang, F64(row + 1) + front_overhang)
      room = min(room, (nearest_x - x).hypot(nearest_y - y))
    }
  }

  room
}
