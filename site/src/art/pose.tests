import math
import random
import test_tabs { css }
import ../helpers { open_game }
import ../rules/fair_play { random_harbor }
import ../rules/guests { Toy }
import ../rules/levels { free_play }
import ../rules/rhythm { Rhythm }
import ../rules/verdict { settle }
import ./toys { reach_of }

// Pieces are drawn 0.03 past their tiles, and 0.11 at the front.
fn is_on_shore(ground: Grid<Ground>, x: F64, y: F64) -> Bool {
  [(-0.03, -0.11), (0.03, -0.11), (-0.03, 0.03), (0.03, 0.03)].any(((dx, dy)) => {
    tile = Tile.at(Int((x + dx).floor()), Int((y + dy).floor()))
      else return not 0.0 < y < 12.0 or x > 24.0
    ground.at(tile) is :quay | :sponge
  })
}

test "a toy in its place is clear of the shore in any waves, and never shrinks by much" (
  seed: u32,
) {
  set_time_limit(3m)
  var rng = random.new(seed)
  waves = List.filled_by(288, _ => rng.below(100))
  verdict = settle(random_harbor(seed), Grid { items: waves }, free_play.guests)
  var scene = Scene(Rhythm.all[rng.below(3)], verdict)
  for _ in 0..120 { scene.advance(0.25) }
  for _ in 0..15 {
    scene.roll_waves(0.1)
    for voyage in scene.voyages {
      pose = pose_of(voyage, scene)
      expect pose.radius >= [0.39, 0.87, 1.34][voyage.stay.guest.toy.beam - 1]
      for i in 0..48 {
        (angle, radius) = (F64(i) / 48.0 * math.tau, pose.radius - 0.015)
        expect not is_on_shore(
          verdict.ground,
          pose.x + radius * angle.cos(),
          pose.y + radius * angle.sin(),
        )
      }
    }
  }
}

// A portrait is the same drawing as in the bath, on a clear canvas that's 0.45 wider than the toy.
test "each toy's drawing is inside its reach, and comes close to it" with test_tabs {
  set_time_limit(3m)
  tab = open_game()
  tab.click("Free play")
  for (card, toy) in [(1, Toy.ferry), (2, :tug), (3, :dinghy), (5, :surfer)] {
    scale = 48.0 / (F64(toy.beam) + 0.45)
    inked = [-1.5, 1.0].map(
      pixels => List.filled_by(72, i => F64(i) / 72.0 * math.tau).any(angle => {
        radius = reach_of(toy) * scale + pixels
        (x, y) = (24.0 + radius * angle.cos(), 24.0 + radius * angle.sin())
        tab.color_at(css(".guest:nth-child({card}) canvas"), x, y).a > 0
      })
    )

    expect inked == [true, false]
  }
}
