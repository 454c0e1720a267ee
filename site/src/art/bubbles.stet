// The soap bubbles that drift across the bath when everyone is happy.
import browser
import ./shapes { Pen, disc, outline, oval, placed_at, scatter }

const bubble_count = 60

pub fn draw_bubbles(pen: Pen, seconds: F64) {
  for i in 0..bubble_count {
    age = seconds - scatter(i) * 0.8
    life = 1.4 + scatter(i + 100) * 1.6
    if age <= 0.0 or age > life { continue }
    x = 3.0 + scatter(i + 200) * 16.0 + age * 1.6
    y = 2.5 + scatter(i + 300) * 9.5 - age + (age * 3.0 + F64(i)).sin() * 0.25
    radius = (0.2 + scatter(i + 400) * 0.5) * min(age * 4.0, 1.0)
    placed_at(pen, x, y, () => draw_bubble(pen, radius, i * 47 % 360))
  }
}

fn draw_bubble(pen: Pen, radius: F64, hue: Int) {
  disc(pen, 0.0, 0.0, radius, "hsl({hue} 100% 88% / 0.45)")
  outline(pen, 0.05, "hsl({hue} 100% 93%)")
  oval(pen, -radius * 0.35, -radius * 0.45, radius * 0.24, radius * 0.15, "#ffffff")
}
