// The boats and the surfers. Each is drawn round the pen's origin, heading east.
import browser
import ../rules/guests { Guest, Mood, Stay, Toy }
import ./shapes { Pen, curve, disc, fill_canvas, ink, line, outline, oval, slab }

const seasick_green = "#b5dd6a"
const cream = "#fffaf0"

// How far each drawing reaches from the origin.
pub table reach_of(toy: Toy) -> F64 {
  :dinghy => 0.57
  :tug    => 1.0
  :ferry  => 1.51
  :surfer => 0.52
}

pub fn draw_toy(pen: Pen, guest: Guest, mood: Mood) {
  deck = if mood == :upset { seasick_green } else { cream }
  match guest.toy {
    :dinghy => draw_dinghy(pen, guest.paint, deck)
    :tug => draw_tug(pen, guest.paint, deck)
    :ferry => draw_ferry(pen, guest.paint, deck)
    :surfer => draw_surfer(pen, guest.paint, mood)
  }
}

// Fills a small canvas with one guest, for its card.
pub fn draw_portrait(canvas: HTMLCanvasElement, stay: Stay) {
  pen = canvas.get_context("2d") else return
  fill_canvas(pen, F64(stay.guest.toy.beam) + 0.45)
  pen.line_join = :round
  pen.rotate(-0.6)
  draw_toy(pen, stay.guest, stay.mood())
}

fn draw_hull(pen: Pen, half_length: F64, half_width: F64, paint: Str, deck: Str) {
  (l, w) = (half_length, half_width)
  pen.begin_path()
  pen.move_to(l, 0)
  pen.bezier_curve_to(l * 0.7, w * 1.15, -l * 0.5, w * 1.15, -l * 0.88, w * 0.7)
  pen.quadratic_curve_to(-l * 1.08, 0, -l * 0.88, -w * 0.7)
  pen.bezier_curve_to(-l * 0.5, -w * 1.15, l * 0.7, -w * 1.15, l, 0)
  pen.close_path()
  outline(pen, 0.17 + w * 0.16, ink)
  pen.fill_style = deck
  pen.fill()
  outline(pen, 0.09 + w * 0.16, paint)
}

fn draw_eyes(pen: Pen, x: F64, size: F64) {
  for y in [-size * 1.1, size * 1.1] {
    disc(pen, x, y, size * 1.15, ink)
    disc(pen, x, y, size, "#ffffff")
    disc(pen, x + size * 0.3, y, size * 0.55, ink)
  }
}

fn draw_dinghy(pen: Pen, paint: Str, deck: Str) {
  draw_hull(pen, 0.44, 0.34, paint, deck)
  slab(pen, -0.26, -0.26, 0.1, 0.52, 0.02, "#bd8449")
  draw_eyes(pen, 0.14, 0.1)
}

fn draw_tug(pen: Pen, paint: Str, deck: Str) {
  for x in [-0.5, -0.1, 0.3] {
    for y in [-0.66, 0.66] { oval(pen, x, y, 0.16, 0.12, ink) }
  }

  draw_hull(pen, 0.86, 0.6, paint, deck)
  slab(pen, -0.5, -0.31, 0.7, 0.62, 0.14, "#e8433a")
  slab(pen, 0.07, -0.22, 0.09, 0.44, 0.03, "#c9efff")
  draw_funnel(pen, -0.22, 0.2, "#ffffff")
  draw_eyes(pen, 0.43, 0.12)
}

fn draw_ferry(pen: Pen, paint: Str, deck: Str) {
  draw_hull(pen, 1.34, 0.92, paint, deck)
  slab(pen, -0.96, -0.53, 1.42, 1.06, 0.22, "#27507f")
  slab(pen, -0.92, -0.42, 1.26, 0.84, 0.16, "#e4eff7")
  for x in [-0.6, -0.02] {
    draw_funnel(pen, x, 0.24, "#e8433a")
    for y in [-0.62, 0.62] { oval(pen, x, y, 0.2, 0.07, "#f2782a") }
  }

  draw_eyes(pen, 0.74, 0.16)
}

fn draw_funnel(pen: Pen, x: F64, radius: F64, paint: Str) {
  disc(pen, x, 0.0, radius, paint)
  disc(pen, x, 0.0, radius * 0.6, ink)
}

// A rubber duck on a board that's stubby enough to spin on one tile. It puts its sunglasses on when
// the surf is good.
fn draw_surfer(pen: Pen, paint: Str, mood: Mood) {
  oval(pen, 0.0, 0.0, 0.52, 0.4, ink)
  oval(pen, 0.0, 0.0, 0.48, 0.36, paint)
  line(pen, (-0.43, 0.0), (0.43, 0.0), 0.07, "#ffffff")
  for side in [-1.0, 1.0] {
    curve(pen, (0.0, side * 0.12), (-0.1, side * 0.2), (-0.22, side * 0.22), 0.12, "#f5b800")
  }

  oval(pen, -0.1, 0.0, 0.25, 0.18, "#ffd21f")
  oval(pen, 0.37, 0.0, 0.13, 0.12, "#ff7a1a")
  disc(pen, 0.08, 0.0, 0.27, "#f5b800")
  disc(pen, 0.1, 0.0, 0.25, "#ffe55c")
  for y in [-0.12, 0.12] {
    disc(pen, 0.17, y, if mood == :happy { 0.13 } else { 0.055 }, ink)
  }
}
