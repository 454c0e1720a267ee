// The bath itself: its enamel, its water and its taps.
import browser
import ../rules/grid { columns, rows }
import ../rules/water { Water }
import ./ripples { paint_water, picture_height, picture_width }
import ./shapes { Pen, disc, line, outline, placed_at, shadow, slab }

const length = F64(columns)
const width = F64(rows)

// Traces the water's edge, moved out by a margin.
fn trace_edge(pen: Pen, margin: F64) {
  (head, foot) = (2.8 + margin, 0.2 + margin * 1.7)
  pen.begin_path()
  pen.round_rect(-margin, -margin, length + 2.0 * margin, width + 2.0 * margin, [
    head,
    foot,
    foot,
    head,
  ])
}

fn fill_edge(pen: Pen, margin: F64, color: Str) {
  trace_edge(pen, margin)
  pen.fill_style = color
  pen.fill()
}

pub fn draw_tub(pen: Pen) {
  placed_at(pen, 0.12, 0.2, () => fill_edge(pen, 1.02, "rgb(20 70 80 / 0.2)"))
  fill_edge(pen, 1.0, "#dde8ec")
  fill_edge(pen, 0.92, "#ffffff")
  fill_edge(pen, 0.4, "#e9f1f4")
  fill_edge(pen, 0.28, "#d5e4ea")
  fill_edge(pen, 0.12, "#c2d9e2")
}

// `easel` is a spare canvas of the picture's size, from which the water is stretched to fit.
pub fn draw_water(pen: Pen, easel: OffscreenCanvas, water: Water) {
  easel_pen = easel.get_context("2d") else return
  pixels = paint_water(water.heights, water.freedoms)
  easel_pen.put_image_data(ImageData(Uint8ClampedArray(pixels), picture_width), 0, 0)
  pen.save()
  trace_edge(pen, 0.0)
  pen.clip()
  pen.draw_image(easel, 0, 0, length, width)
  outline(pen, 0.16, "rgb(255 255 255 / 0.5)")
  pen.restore()
}

pub fn new_easel() -> OffscreenCanvas { OffscreenCanvas(picture_width, picture_height) }

pub fn draw_taps(pen: Pen) {
  placed_at(pen, length + 0.7, width / 2.0, () => {
    draw_handle(pen, -1.7, "#f0584b")
    draw_handle(pen, 1.7, "#3b8fe0")
    disc(pen, 0.08, 0.1, 0.58, shadow)
    disc(pen, 0.0, 0.0, 0.56, "#c9932e")
    slab(pen, -0.72, -0.32, 1.08, 0.64, 0.3, "#e8b84c")
    line(pen, (-0.45, -0.12), (0.1, -0.12), 0.1, "#fff1c2")
  })
}

fn draw_handle(pen: Pen, y: F64, color: Str) {
  disc(pen, 0.08, y + 0.1, 0.42, shadow)
  disc(pen, 0.0, y, 0.4, "#c9932e")
  line(pen, (-0.36, y - 0.36), (0.36, y + 0.36), 0.26, "#e8b84c")
  line(pen, (-0.36, y + 0.36), (0.36, y - 0.36), 0.26, "#e8b84c")
  disc(pen, 0.0, y, 0.24, "#ffffff")
  disc(pen, 0.0, y, 0.15, color)
}
