// The plain shapes that the drawings are made of.
import browser
import math { tau }

pub type Pen = CanvasRenderingContext2D

pub const ink = "#17384a"
pub const shadow = "rgb(8 62 92 / 0.25)"

pub fn oval(pen: Pen, x: F64, y: F64, radius_x: F64, radius_y: F64, color: Str) {
  pen.fill_style = color
  pen.begin_path()
  pen.ellipse(x, y, radius_x, radius_y, 0, 0, tau)
  pen.fill()
}

pub fn disc(pen: Pen, x: F64, y: F64, radius: F64, color: Str) {
  oval(pen, x, y, radius, radius, color)
}

pub fn slab(pen: Pen, x: F64, y: F64, width: F64, height: F64, radius: F64, color: Str) {
  pen.fill_style = color
  pen.begin_path()
  pen.round_rect(x, y, width, height, radius)
  pen.fill()
}

// Strokes the pen's current path.
pub fn outline(pen: Pen, width: F64, color: Str) {
  pen.line_width = width
  pen.stroke_style = color
  pen.stroke()
}

pub fn line(pen: Pen, from: (F64, F64), to: (F64, F64), width: F64, color: Str) {
  pen.begin_path()
  pen.move_to(from.0, from.1)
  pen.line_to(to.0, to.1)
  outline(pen, width, color)
}

pub fn curve(
  pen: Pen,
  from: (F64, F64),
  toward: (F64, F64),
  to: (F64, F64),
  width: F64,
  color: Str,
) {
  pen.begin_path()
  pen.move_to(from.0, from.1)
  pen.quadratic_curve_to(toward.0, toward.1, to.0, to.1)
  outline(pen, width, color)
}

// Centers text on the pen's origin.
pub fn write(pen: Pen, text: Str, size: F64, color: Str) {
  pen.save()

  // Browsers don't draw a font of under a pixel well, however much it's enlarged.
  pen.scale(size / 20.0, size / 20.0)
  pen.font = "bold 20px system-ui, sans-serif"
  pen.text_align = :center
  pen.fill_style = color
  pen.fill_text(text, 0, 7)
  pen.restore()
}

// Draws with the pen moved to a point, and puts the pen back as it was.
pub fn placed_at(pen: Pen, x: F64, y: F64, draw: fn()) {
  pen.save()
  pen.translate(x, y)
  draw()
  pen.restore()
}

// A number from 0 to 1 that looks random, but is the same on every frame.
pub fn scatter(seed: Int) -> F64 {
  wide = (F64(seed) * 12.9898 + 4.1).sin() * 43758.5453
  wide - wide.floor()
}

// Puts the pen in the middle of its square canvas, which is then `tiles` wide.
pub fn fill_canvas(pen: Pen, tiles: F64) {
  side = F64(pen.canvas.width)
  pen.set_transform(side / tiles, 0, 0, side / tiles, side / 2.0, side / 2.0)
  pen.line_cap = :round
}
