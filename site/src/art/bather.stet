// The somebody who makes the waves, seen from above.
import browser
import math { pi }
import ./shapes { Pen, curve, disc, line, oval, placed_at, scatter, shadow, slab }

const skin = "#d99a6c"
const lit_skin = "#e8b085"
const dark_skin = "#bd7c52"
const features = "#5b3220"

// `slide` is from -1 to 1. The hands hold the rim, and the rest goes with the slide.
pub fn draw_bather(pen: Pen, slide: F64) {
  shift = slide * 0.3
  for side in [-1.0, 1.0] {
    placed_at(pen, 0.0, 6.0, () => {
      pen.scale(1, side)
      draw_arm(pen, shift)
    })
  }

  placed_at(pen, shift, 6.0, () => draw_bathing_suit(pen))
  draw_suds(pen, shift)
  placed_at(pen, 0.25 + shift * 0.8, 6.0, () => draw_head(pen))
}

fn draw_arm(pen: Pen, shift: F64) {
  curve(pen, (0.95 + shift, 2.7), (0.85 + shift, 5.3), (2.9, 6.1), 1.15, shadow)
  curve(pen, (0.8 + shift, 2.7), (0.7 + shift, 5.4), (2.8, 6.3), 1.1, skin)
  disc(pen, 3.0, 6.4, 0.62, skin)
  for finger in 0..4 {
    y = 5.98 + F64(finger) * 0.29
    line(pen, (3.3, y), (3.85, y + 0.1), 0.3, dark_skin)
    line(pen, (3.2, y), (3.84, y + 0.09), 0.25, skin)
  }
}

fn draw_bathing_suit(pen: Pen) {
  slab(pen, 0.05, -3.2, 3.0, 6.4, 1.0, "#fdf7ee")
  pen.clip()
  for stripe in 0..4 {
    slab(pen, 0.35 + F64(stripe) * 0.62, -3.2, 0.3, 6.4, 0.0, "#27507f")
  }
}

fn draw_suds(pen: Pen, shift: F64) {
  for i in 0..110 {
    y = 0.9 + F64(i * 37 % 110) / 109.0 * 10.2
    x = 2.85 + (scatter(i) - 0.5) * 0.85 + shift * (0.4 + scatter(i + 200) * 0.5)
    radius = 0.46 - F64(i) * 0.003
    disc(pen, x + 0.02, y + 0.03, radius, "#cfe8f3")
    disc(pen, x - 0.01, y - 0.01, radius * 0.93, "#ffffff")
  }
}

fn draw_head(pen: Pen) {
  disc(pen, 0.14, 0.08, 1.62, "rgb(90 50 30 / 0.18)")
  for side in [-1.0, 1.0] { disc(pen, 0.2, side * 1.6, 0.3, dark_skin) }
  disc(pen, 0.0, 0.0, 1.6, lit_skin)
  for side in [-1.0, 1.0] {
    curve(pen, (0.2, side * 0.38), (0.48, side * 0.64), (0.2, side * 0.9), 0.09, features)
    oval(pen, 0.75, side * 0.95, 0.2, 0.28, "#ee8f78")
  }

  curve(pen, (0.6, -0.14), (0.78, 0.0), (0.6, 0.14), 0.08, dark_skin)
  curve(pen, (0.98, -0.42), (1.42, 0.0), (0.98, 0.42), 0.1, features)
  draw_shower_cap(pen)
}

fn draw_shower_cap(pen: Pen) {
  oval(pen, -0.95, 0.0, 0.95, 1.7, "#f2748f")
  for i in 0..11 {
    angle = F64(i) / 10.0 * pi
    disc(pen, -0.6 + angle.sin() * 0.3, angle.cos() * 1.6, 0.27, "#ffa9ba")
  }

  for (x, y) in [(-1.5, -0.45), (-1.45, 0.55), (-1.0, 0.0), (-1.08, -1.05), (-1.05, 1.1)] {
    disc(pen, x, y, 0.14, "#fff3f5")
  }
}
