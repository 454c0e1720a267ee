// The guests as they ride the waves, and the tags that say how high those are.
import browser
import ../rules/guests { Mood, Stay }
import ../scene { Scene }
import ../voyage { Voyage }
import ./pose { Pose, pose_of }
import ./shapes { Pen, disc, ink, outline, oval, placed_at, scatter, shadow, slab, write }
import ./stage { Stage }
import ./toys { draw_toy, reach_of }

// The highest toy is drawn last, over those that it's passing.
pub fn draw_fleet(pen: Pen, scene: Scene) {
  for voyage in scene.voyages.sorted_by(voyage => voyage.lift()) {
    pose = pose_of(voyage, scene)
    placed_at(pen, pose.x, pose.y, () => draw_afloat(pen, voyage, pose, scene.seconds))
  }
}

fn draw_afloat(pen: Pen, voyage: Voyage, pose: Pose, seconds: F64) {
  guest = voyage.stay.guest
  mood = if voyage.has_arrived() { voyage.stay.mood() } else { Mood.waiting }
  is_surfing = guest.toy == :surfer and mood == :happy
  angle = voyage.heading + pose.rise * 0.016 + if is_surfing { seconds * 2.5 } else { 0.0 }

  // The shadow stays inside the pose too, until the toy is lifted.
  placed_at(pen, 0.06 + voyage.lift() * 0.5, 0.1 + voyage.lift(), () => {
    pen.rotate(angle)
    oval(pen, 0.0, 0.0, pose.radius - 0.12, (pose.radius - 0.12) * 0.8, shadow)
  })

  pen.rotate(angle)
  zoom = pose.radius / reach_of(guest.toy)
  pen.scale(zoom, zoom)
  is_sailing = not voyage.route.is_empty() and voyage.hoist == 0.0
  if is_surfing or is_sailing { draw_wake(pen, F64(guest.toy.beam), seconds) }
  draw_toy(pen, guest, mood)
}

fn draw_wake(pen: Pen, size: F64, seconds: F64) {
  for i in 0..12 {
    phase = seconds * 2.0 + F64(i) / 12.0
    age = phase - phase.floor()
    spread = (scatter(i) - 0.5) * size * (0.4 + age * 0.7)
    disc(pen, -size * 0.45 - age * 0.8, spread, 0.15 * (1.0 - age), "rgb(255 255 255 / 0.9)")
  }
}

pub fn draw_tags(pen: Pen, stage: Stage, scene: Scene) {
  for berth in scene.verdict.berths {
    holder =
      scene.verdict.stays.first_where(stay => stay.outcome == :settled(berth.area, berth.waves))
    color = if holder is some(stay) { color_for(stay) } else { ink }
    draw_tag(pen, stage, F64(berth.area.x) - 0.1, F64(berth.area.y) - 0.1, "{berth.waves}", color)
  }

  for voyage in scene.voyages {
    if not voyage.has_arrived() { continue }
    reach = F64(voyage.stay.guest.toy.beam) / 2.0 + 0.4
    match voyage.stay.outcome {
      :settled(_, waves) if voyage.stay.guest.toy == :surfer =>
        draw_tag(pen, stage, voyage.x - reach, voyage.y - reach, "{waves}", color_for(voyage.stay))
      :settled(_, _) => {}
      else => draw_tag(pen, stage, voyage.x + reach, voyage.y, "?", ink)
    }
  }
}

// The wave map's numbers hide part of each toy, so its place is picked out in its own paint.
pub fn draw_frames(pen: Pen, scene: Scene) {
  for voyage in scene.voyages {
    place = voyage.destination()
    (x, y, side) = (F64(place.x) + 0.03, F64(place.y) + 0.03, F64(place.width) - 0.06)
    slab(pen, x, y, side, side, 0.15, "rgb(255 255 255 / 0.7)")
    outline(pen, 0.2, "#ffffff")
    outline(pen, 0.12, voyage.stay.guest.paint)
  }
}

fn color_for(stay: Stay) -> Str {
  if stay.is_happy() { "#14804f" } else { "#c9302c" }
}

fn draw_tag(pen: Pen, stage: Stage, x: F64, y: F64, text: Str, color: Str) {
  width = 0.34 + F64(text.size) * 0.26
  placed_at(pen, x, y, () => {
    stage.turn_upright(pen)
    slab(pen, -width / 2.0, -0.3, width, 0.6, 0.3, color)
    outline(pen, 0.06, "#ffffff")
    write(pen, text, 0.4, "#ffffff")
  })
}
