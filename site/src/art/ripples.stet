// Turns the water's heights into pixels. Troughs are dark, crests are pale, and a lace of foam
// thickens as a crest gets higher. This runs as Wasm, on every frame.
import random
import ../rules/cells { cell_at, cells_across, cells_down }

const pixels_per_cell = 6
pub const picture_width = (cells_across - 2) * pixels_per_cell
pub const picture_height = (cells_down - 2) * pixels_per_cell

const lace_side = 128
const lace: List<F32> = weave_lace()

// Four bytes for each pixel. A cell with no freedom is solid.
export fn paint_water(heights: List<F32>, freedoms: List<F32>) -> List<u8> {
  var pixels = List.filled(picture_width * picture_height * 4, u8(255))
  for row in 0..cells_down - 2 {
    patches = List.filled_by(
      cells_across - 2,
      column => patch_round(cell_at(column, row), heights, freedoms),
    )
    var above = surface_along(patches, -1)
    for down in 0..pixels_per_cell {
      y = row * pixels_per_cell + down
      level = surface_along(patches, down)
      for x in 0..picture_width {
        at = y * picture_width + x
        (height, slope_x) = level[x]
        slope_y = height - above[x].0
        (red, green, blue) =
          color_of(height, slope_x + slope_y * 0.7, lace_at(x, y, slope_x, slope_y))
        pixels[at * 4] = byte(red)
        pixels[at * 4 + 1] = byte(green)
        pixels[at * 4 + 2] = byte(blue)
      }

      above = level
    }
  }

  pixels
}

fn byte(level: F32) -> u8 { u8.wrap(level.to_int_clamped(0, 255)) }

fn color_of(height: F32, slope_to_light: F32, thread: F32) -> (F32, F32, F32) {
  lit = height * 0.024 + slope_to_light * 0.2
  light = lit / (1.0 + lit.abs() * 0.5)
  foam = ((height - 8.0) * 0.016 - thread) * 5.0
  white = foam.clamp(0.0, 0.85) + max(0.1 - thread * 0.3, 0.0)
  mix = (1.0 - white)
  (
    (84.0 + light * 84.0) * mix + 255.0 * white,
    (192.0 + light * 58.0) * mix + 255.0 * white,
    (222.0 + light * 30.0) * mix + 255.0 * white,
  )
}

// A slope drags the lace along with it.
fn lace_at(x: Int, y: Int, slope_x: F32, slope_y: F32) -> F32 {
  u = F32(x + lace_side) + slope_x * 4.0
  v = F32(y + lace_side) + slope_y * 4.0
  (left, top) = (u.to_int_clamped(0, 9999), v.to_int_clamped(0, 9999))
  upper = blend(thread_at(left, top), thread_at(left + 1, top), u - F32(left))
  lower = blend(thread_at(left, top + 1), thread_at(left + 1, top + 1), u - F32(left))
  blend(upper, lower, v - F32(top))
}

fn thread_at(x: Int, y: Int) -> F32 {
  lace[(y & (lace_side - 1)) * lace_side + (x & (lace_side - 1))]
}

fn blend(from: F32, to: F32, part: F32) -> F32 { from + (to - from) * part }

// A square of packed bubbles that repeats. It's 0 where they meet, and about 1 in their middles.
fn weave_lace() -> List<F32> {
  var rng = random.new(7)
  spacing = F64(lace_side) / 8.0
  bubbles = List.filled_by(
    64,
    i => ((F64(i % 8) + rng.float()) * spacing, (F64(i / 8) + rng.float()) * spacing),
  )
  List.filled_by(lace_side * lace_side, i => {
    pulls = bubbles.map(((x, y)) => pull(F64(i % lace_side) - x, F64(i / lace_side) - y))
    share = (pulls.max() else 0.0) / pulls.sum()
    F32(max((share - 0.3) / 0.7, 0.0).pow(1.5))
  })
}

// How strongly a bubble claims a point that's this far from its middle.
fn pull(dx: F64, dy: F64) -> F64 {
  across = min(dx.abs(), F64(lace_side) - dx.abs())
  down = min(dy.abs(), F64(lace_side) - dy.abs())
  (-0.3 * (across * across + down * down).sqrt()).exp()
}

// The heights of three cells in a line, and of three such columns side by side.
type Trio = (F32, F32, F32)
type Patch = (Trio, Trio, Trio)

// Each cell of a patch is reached by a step across and then one up or down, and a step into a solid
// cell isn't taken. So waves are drawn right up to a wall, and never through it.
fn patch_round(cell: Int, heights: [F32], freedoms: [F32]) -> Patch {
  (
    column_through(beside(cell, -1, freedoms), heights, freedoms),
    column_through(cell, heights, freedoms),
    column_through(beside(cell, 1, freedoms), heights, freedoms),
  )
}

fn column_through(cell: Int, heights: [F32], freedoms: [F32]) -> Trio {
  (north, south) = (beside(cell, -cells_across, freedoms), beside(cell, cells_across, freedoms))
  (heights[north], heights[cell], heights[south])
}

fn beside(cell: Int, step: Int, freedoms: [F32]) -> Int {
  if freedoms[cell + step] > 0.0 { cell + step } else { cell }
}

// For one row of pixels across a row of cells, the water's height and its slope to the east.
fn surface_along(patches: [Patch], down: Int) -> List<(F32, F32)> {
  var surface = List.filled(picture_width, (F32(0.0), F32(0.0)))
  for column, (west, middle, east) in patches {
    section = (spline(west, down), spline(middle, down), spline(east, down))
    for across in 0..pixels_per_cell {
      height = spline(section, across)
      surface[column * pixels_per_cell + across] = (height, height - spline(section, across - 1))
    }
  }

  surface
}

// The height on a curve through three cells. Pixels count from the start of the middle one.
fn spline(cells: Trio, pixel: Int) -> F32 {
  (before, here, after) = cells
  part = (F32(pixel) + 0.5) / F32(pixels_per_cell)
  here + 0.5 * ((before - here) * (1.0 - part) * (1.0 - part) + (after - here) * part * part)
}
