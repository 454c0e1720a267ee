import random
import test_tabs { BrowserTab, wait }
import ../helpers { color_at, open_game, open_with }
import ../rules/grid { Area, Direction, Tile }
import ../rules/levels { free_play }
import ../rules/pieces { Kind, Piece, line_of, one }
import ../rules/progress { Progress }
import ../rules/verdict { Verdict, judge }
import ../rules/rhythm

fn places_in(verdict: Verdict) -> List<Area> {
  verdict.stays.filter_map(stay => if stay.outcome is :settled(area, _) { area } else { none })
}

// Points on the very edge of the quay, sponge and rim round a place. The front of a piece is drawn
// a little way into the tile below it.
fn shore_of(place: Area, verdict: Verdict) -> List<(F64, F64)> {
  var points = List<(F64, F64)>()
  for tile in grid.all_tiles().filter(tile => place.has(tile)) {
    (x, y) = tile.square(1).middle()
    for side in Direction.all {
      ground = tile.next(side).map(next => verdict.ground.at(next))
      if ground is some(:water | :deck) { continue }
      reach = if side == :north and ground is not none { 0.44 } else { 0.54 }
      (dx, dy) = (F64(side.dx), F64(side.dy))
      for along in [-0.25, 0.0, 0.25] {
        points.push((x + dx * reach + dy * along, y + dy * reach + dx * along))
      }
    }
  }

  // Tags may lie on the shore, and a lighthouse at the end of a wall sweeps it.
  points.filter(((x, y)) => x > 8.0 and not is_near_tag(x, y, verdict))
}

fn is_near_tag(x: F64, y: F64, verdict: Verdict) -> Bool {
  places_in(verdict).any(place => {
    offset = if verdict.berths.any(berth => berth.area == place) { 0.1 } else { 0.4 }
    (x - F64(place.x) + offset).abs() < 0.65 and (y - F64(place.y) + offset).abs() < 0.38
  })
}

// Looks at the shore before the toys get there, and again as they bob and turn. Only spray may
// change it, which makes it paler.
fn expect_bare_shore(tab: BrowserTab, verdict: Verdict) {
  points = places_in(verdict).flat_map(place => shore_of(place, verdict))
  wait(250ms)
  bare = points.map(((x, y)) => color_at(tab, x, y))
  wait(7s)
  tab.set_frame_rate(5)
  for _ in 0..7 {
    wait(200ms)
    var covered = List<(F64, F64)>()
    for i, (x, y) in points {
      now = color_at(tab, x, y)
      if now.r < bare[i].r or now.g < bare[i].g or now.b < bare[i].b { covered.push((x, y)) }
    }

    expect points.size >= 12 and covered == []
  }
}

test "as free play opens, Luna and Kai keep off the quay and the rim" with test_tabs {
  set_time_limit(3m)
  verdict = judge(Progress {}.harbor_in(free_play), :steady, free_play.guests)
  expect places_in(verdict)[3..] == [Tile { x: 8, y: 5 }.square(1), Tile { x: 11, y: 0 }.square(1)]
  tab = open_game()
  tab.click("Free play")
  expect_bare_shore(tab, verdict)
}

// Dead ends that are just as wide as each toy, between walls of quay or sponge and the rim. The
// jetties are set into the walls, so that each boat's bow is up against a piece.
fn tight_lanes(edit rng: random.Rng) -> List<Piece> {
  var lanes: List<Kind?> = [:ferry_jetty, :tug_jetty, :dinghy_jetty, :dinghy_jetty, none]
  rng.shuffle(edit lanes)
  var jetties = List<Piece>(), walls = List<Piece>(), top = 0
  for i, jetty in lanes {
    (width, end) = (jetty?.length else 1, 14 + i % 2 * 5 + rng.below(3))
    wall = [Kind.quay, :quay, :sponge][rng.below(3)]
    if jetty is some(kind) {
      x = end - 1 - width / 2
      jetties.push(
        if top == 0 { one(kind, x, width, :north) } else { one(kind, x, top - 1, :south) }
      )
    }

    walls += line_of(wall, (end, top), (end, top + width - 1))
    top += width + 1
    if top <= 12 { walls += line_of(wall, (7, top - 1), (23, top - 1)) }
  }

  jetties + walls
}

test "no toy in its place is drawn over the shore, however tightly it's hemmed in" with test_tabs {
  set_time_limit(3m)
  var rng = random.new(each(1..=3))
  var progress = Progress {
    last_level: free_play.id,
    free_play_rhythm: rhythm.Rhythm.all[rng.below(3)],
  }

  progress.harbors[free_play.id] = tight_lanes(edit rng)
  verdict = judge(progress.harbor_in(free_play), progress.free_play_rhythm, free_play.guests)
  expect places_in(verdict).size == 6
  expect_bare_shore(open_with(progress), verdict)
}
