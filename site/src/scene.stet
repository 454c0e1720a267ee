// What's moving in the bath. It's only for show, and has no say in how a harbor is judged.
import ./rules/cells { cell_at, cells_per_tile }
import ./rules/grid { columns, rows }
import ./rules/pieces { Piece }
import ./rules/rhythm { Rhythm }
import ./rules/verdict { Verdict }
import ./rules/water { Water }
import ./voyage { Voyage, advance_all, at_anchor, steer_all }

const ticks_per_second = 60.0

// The bather has been at it for this long when a bath is first shown.
const head_start_seconds = 6.0

// Each piece comes with the seconds since it was put in.
pub type Scene {
  pub readonly verdict: Verdict,
  pub readonly voyages: List<Voyage>,
  pub readonly water: Water,
  pub readonly rhythm: Rhythm,
  pub readonly pieces: List<(Piece, F64)> = [],
  tick: Int = 0,
  ticks_due: F64 = 0.0,
  pub readonly seconds: F64 = 0.0,
  pub solved_at: F64? = none,
}
  // Every toy is bound for its place in this verdict, by a channel that's open in this harbor.
  claim @voyages.size == @verdict.stays.size and every i, voyage in @voyages {
    voyage.stay == @verdict.stays[i] and voyage.is_on_course(@verdict.ground)
  }
  claim @water.ground == @verdict.ground

pub fn Scene.new(rhythm: Rhythm, verdict: Verdict) -> Scene {
  var voyages = at_anchor(verdict.stays)
  steer_all(edit voyages, verdict)
  var scene = Scene { verdict, voyages, water: Water(verdict.ground), rhythm }
  scene.pieces = top_down(verdict).map(piece => (piece, head_start_seconds))
  scene.roll_waves(head_start_seconds)
  scene
}

pub fn Scene.rebuild(edit self, rhythm: Rhythm, verdict: Verdict) {
  claim @rhythm == rhythm and @verdict == verdict

  (@rhythm, @verdict) = (rhythm, verdict)
  @water.reshape(verdict.ground)
  steer_all(edit @voyages, verdict)
  ages = Map.of(@pieces, ((piece, age)) => (piece, age))
  @pieces = top_down(verdict).map(piece => (piece, ages.get(piece) else 0.0))
}

// Pieces are drawn from the top down, so that each one covers the edge of the one above.
fn top_down(verdict: Verdict) -> List<Piece> {
  verdict.harbor.pieces().sorted_by(piece => (piece.tile.y, piece.tile.x))
}

pub fn Scene.advance(edit self, seconds: F64) {
  @seconds += seconds
  for edit entry in @pieces { entry.1 += seconds }
  advance_all(edit @voyages, @verdict.ground, seconds)
}

pub fn Scene.roll_waves(edit self, seconds: F64) {
  @ticks_due += seconds * ticks_per_second
  while F64(@tick) < @ticks_due.round() {
    @water.step(@rhythm, @tick)
    @tick += 1
  }
}

// Where the bather is, from -1 to 1. The push is hardest halfway along a slide.
pub fn Scene.slide(self) -> F64 { F64(@rhythm.stroke(@tick - @rhythm.period / 4)) }

// The water's height in millimeters, at a point that's measured in tiles.
pub fn Scene.height_at(self, x: F64, y: F64) -> F64 { F64(@water.heights[cell_under(x, y)]) }

// Where the waves have pushed something that's tethered at a point.
pub fn Scene.swayed(self, x: F64, y: F64) -> (F64, F64) {
  (east, south) = @water.flow_at(cell_under(x, y))
  (x + (F64(east) * 0.02).clamp(-0.2, 0.2), y + (F64(south) * 0.02).clamp(-0.2, 0.2))
}

fn cell_under(x: F64, y: F64) -> Int {
  across = (x * F64(cells_per_tile)).to_int_clamped(0, columns * cells_per_tile - 1)
  down = (y * F64(cells_per_tile)).to_int_clamped(0, rows * cells_per_tile - 1)
  cell_at(across, down)
}
