// Turns the water's heights into pixels. Troughs are dark, crests are pale, and a lace of foam
// thickens as a crest gets higher. This runs as Wasm, on every frame.
import random
import ../rules/cells { cells_across, cells_down }

const pixels_per_cell = 6
pub const picture_width = (cells_across - 2) * pixels_per_cell
pub const picture_height = (cells_down - 2) * pixels_per_cell

const lace_side = 128
const lace: List<F32> = weave_lace()

// Four bytes for each pixel. A cell with no freedom is solid.
export fn paint_water(heights: List<F32>, freedoms: List<F32>) -> List<u8> {
  surface = smooth(with_level_walls(heights, freedoms))
  var pixels = List.filled(picture_width * picture_height * 4, u8(255))
  for y in 0..picture_height {
    for x in 0..picture_width {
      at = y * picture_width + x
      height = surface[at]
      slope_x = if x > 0 { height - surface[at - 1] } else { 0.0 }
      slope_y = if y > 0 { height - surface[at - picture_width] } else { 0.0 }
      (red, green, blue) =
        color_of(height, slope_x + slope_y * 0.7, lace_at(x, y, slope_x, slope_y))
      pixels[at * 4] = byte(red)
      pixels[at * 4 + 1] = byte(green)
      pixels[at * 4 + 2] = byte(blue)
    }
  }

  pixels
}

fn byte(level: F32) -> u8 { u8.wrap(level.to_int_clamped(0, 255)) }

fn color_of(height: F32, slope_to_light: F32, thread: F32) -> (F32, F32, F32) {
  lit = height * 0.024 + slope_to_light * 0.2
  light = lit / (1.0 + lit.abs() * 0.5)
  foam = ((height - 8.0) * 0.016 - thread) * 5.0
  white = foam.clamp(0.0, 0.85) + max(0.1 - thread * 0.3, 0.0)
  mix = (1.0 - white)
  (
    (84.0 + light * 84.0) * mix + 255.0 * white,
    (192.0 + light * 58.0) * mix + 255.0 * white,
    (222.0 + light * 30.0) * mix + 255.0 * white,
  )
}

// A slope drags the lace along with it.
fn lace_at(x: Int, y: Int, slope_x: F32, slope_y: F32) -> F32 {
  u = F32(x + lace_side) + slope_x * 4.0
  v = F32(y + lace_side) + slope_y * 4.0
  (left, top) = (u.to_int_clamped(0, 9999), v.to_int_clamped(0, 9999))
  upper = blend(thread_at(left, top), thread_at(left + 1, top), u - F32(left))
  lower = blend(thread_at(left, top + 1), thread_at(left + 1, top + 1), u - F32(left))
  blend(upper, lower, v - F32(top))
}

fn thread_at(x: Int, y: Int) -> F32 {
  lace[(y & (lace_side - 1)) * lace_side + (x & (lace_side - 1))]
}

fn blend(from: F32, to: F32, part: F32) -> F32 { from + (to - from) * part }

// A square of packed bubbles that repeats. It's 0 where they meet, and about 1 in their middles.
fn weave_lace() -> List<F32> {
  var rng = random.new(7)
  spacing = F64(lace_side) / 8.0
  bubbles = List.filled_by(
    64,
    i => ((F64(i % 8) + rng.float()) * spacing, (F64(i / 8) + rng.float()) * spacing),
  )
  List.filled_by(lace_side * lace_side, i => {
    pulls = bubbles.map(((x, y)) => pull(F64(i % lace_side) - x, F64(i / lace_side) - y))
    share = (pulls.max() else 0.0) / pulls.sum()
    F32(max((share - 0.3) / 0.7, 0.0).pow(1.5))
  })
}

// How strongly a bubble claims a point that's this far from its middle.
fn pull(dx: F64, dy: F64) -> F64 {
  across = min(dx.abs(), F64(lace_side) - dx.abs())
  down = min(dy.abs(), F64(lace_side) - dy.abs())
  (-0.3 * (across * across + down * down).sqrt()).exp()
}

// Gives each solid cell the height of the water beside it, so that waves are drawn right up to a
// wall.
fn with_level_walls(heights: [F32], freedoms: [F32]) -> List<F32> {
  List.filled_by(heights.size, cell => {
    if freedoms[cell] > 0.0 { return heights[cell] }
    for beside in [cell - 1, cell + 1, cell - cells_across, cell + cells_across] {
      if 0 <= beside < heights.size and freedoms[beside] > 0.0 { return heights[beside] }
    }

    0.0
  })
}

// A height for each pixel, on a curve through the cells.
fn smooth(heights: [F32]) -> List<F32> {
  var widened = List.filled(picture_width * cells_down, F32(0.0))
  for row in 0..cells_down {
    for x in 0..picture_width {
      from = row * cells_across + x / pixels_per_cell
      widened[row * picture_width + x] =
        spline(heights[from], heights[from + 1], heights[from + 2], x)
    }
  }

  var surface = List.filled(picture_width * picture_height, F32(0.0))
  for y in 0..picture_height {
    for x in 0..picture_width {
      from = y / pixels_per_cell * picture_width + x
      surface[y * picture_width + x] =
        spline(widened[from], widened[from + picture_width], widened[from + 2 * picture_width], y)
    }
  }

  surface
}

fn spline(before: F32, here: F32, after: F32, pixel: Int) -> F32 {
  part = (F32(pixel % pixels_per_cell) + 0.5) / F32(pixels_per_cell)
  here + 0.5 * ((before - here) * (1.0 - part) * (1.0 - part) + (after - here) * part * part)
}
