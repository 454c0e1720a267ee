import random
import ./rules/fair_play { random_harbor }
import ./rules/grid { Direction }
import ./rules/harbor { Harbor, ToyBox }
import ./rules/guests { Guest, duchess, minnow, pip, tuck }
import ./rules/levels { levels }
import ./rules/pieces { Kind, Piece, line_of, one }
import ./rules/verdict { judge, settle }
import ./rules/workbench { Workbench }
import ./scene { Scene }

fn verdict_among(pieces: [Piece], visitors: [Guest]) -> Verdict {
  judge(Harbor(pieces, ToyBox {}), :steady, visitors)
}

// Tries points all over a disc that's as wide as the toy's hull: 0.7 of a tile for a dinghy or a
// surfer, 1.7 for a tug and 2.7 for a ferry.
fn is_over_water(voyage: Voyage, ground: Grid<Ground>) -> Bool {
  radius = [0.35, 0.85, 1.35][voyage.stay.guest.toy.beam - 1] - 0.001
  for ring in [0.0, 0.5, 1.0] {
    for i in 0..24 {
      angle = F64(i) / 24.0 * tau
      (x, y) = (voyage.x + ring * radius * angle.cos(), voyage.y + ring * radius * angle.sin())
      tile = Tile.at(Int(x.floor()), Int(y.floor())) else return false
      if ground.at(tile) != :water { return false }
    }
  }

  true
}

// A toy is only over a piece while it's being lifted. It sails at six tiles a second, and may catch
// up a little on top of that, but doesn't jump.
fn sail_one_frame(edit voyage: Voyage, ground: Grid<Ground>, seconds: F64) {
  before = copy voyage
  voyage.advance(ground, seconds)
  expect voyage.hop_left > 0.0 or is_over_water(voyage, ground)
  expect before.hop_left > 0.0
    or (voyage.hop_left == 0.0
      and (voyage.x - before.x).hypot(voyage.y - before.y) <= seconds * 15.0)
}

// Sails until the toy has come to rest in the middle of its place.
fn sail_on(edit voyage: Voyage, ground: Grid<Ground>, seconds: F64 = 1.0 / 30.0) {
  for _ in 0..Int(30.0 / seconds) {
    sail_one_frame(edit voyage, ground, seconds)
    (x, y) = voyage.destination().middle()
    if voyage.has_arrived() and (voyage.x - x).hypot(voyage.y - y) < 0.01 { return }
  }

  panic("the toy didn't arrive in half a minute")
}

test "a tug sails round a wall to its berth, and is lifted out when the gap is closed" {
  pieces = line_of(:quay, (12, 0), (12, 9)) + [one(:tug_jetty, 13, 0, :east)]
  open = verdict_among(pieces, [tuck])
  var fleet = at_anchor(open.stays)
  steer_all(edit fleet, open)
  expect fleet[0].hop_left == 0.0
  sail_on(edit fleet[0], open.ground)
  expect (fleet[0].x.to_fixed(1), fleet[0].y.to_fixed(1)) == ("15.0", "1.0")

  closed = verdict_among(pieces + [one(:quay, 12, 10)], [tuck])
  steer_all(edit fleet, closed)
  expect fleet[0].hop_left > 0.0
  sail_on(edit fleet[0], closed.ground)
  expect (fleet[0].x.to_fixed(1), fleet[0].y.to_fixed(1)) == ("5.0", "6.0")
}

test "the whole fleet gets where it's going, in any harbor" (pieces: List<Piece>) {
  waves = Grid.of(tile => (tile.x * 7 + tile.y * 13) % 31)
  judged = settle(Harbor(pieces, ToyBox {}), waves, levels[levels.size - 1].guests)
  var voyages = at_anchor(judged.stays)
  steer_all(edit voyages, judged)
  for edit voyage in voyages { sail_on(edit voyage, judged.ground) }
}

fn fleet_verdict(harbor: Harbor, seed: Int) -> Verdict {
  waves = Grid.of(tile => (tile.x * 7 + tile.y * 13 + seed) % 31)
  settle(harbor, waves, levels[levels.size - 1].guests)
}

// Builds, turns or lifts something close to a toy, or swaps in another harbor as Undo might.
fn changed_near(harbor: Harbor, voyage: Voyage, edit rng: random.Rng) -> Harbor {
  if rng.below(8) == 0 { return random_harbor(u32(rng.below(1000))) }
  tile =
    Tile.at(Int(voyage.x) + rng.below(5) - 2, Int(voyage.y) + rng.below(5) - 2) else return harbor
  var bench = Workbench(Harbor([], harbor.toy_box))
  for piece in harbor.pieces() {
    _ = bench.press(:build(piece.kind), piece.tile.middle(), piece.facing)
  }

  kind = [Kind.quay, :quay, :sponge, :dinghy_jetty, :tug_jetty, :ferry_jetty].get(rng.below(8))
  _ = bench.press(
    if kind is some(wanted) { :build(wanted) } else { :lift },
    tile.middle(),
    Direction.all[rng.below(4)],
  )
  bench.harbor
}

const frame_lengths = [1.0 / 144.0, 1.0 / 60.0, 1.0 / 30.0, 0.1, 0.25]

test "toys keep their whole width over water, while the harbor changes round them" (seed: u32) {
  set_time_limit(3m)
  sail_through_changes(seed)
}

test "a surfer that cuts a corner in a slow frame doesn't scrape it" {
  sail_through_changes(844408219)
}

fn sail_through_changes(seed: u32) {
  var rng = random.new(seed)
  var verdict = fleet_verdict(random_harbor(seed), 0)
  var fleet = at_anchor(verdict.stays)
  steer_all(edit fleet, verdict)
  for _ in 0..8 {
    usual = frame_lengths[rng.below(5)]
    for _ in 0..rng.below(60) {
      seconds = if rng.below(10) == 0 { frame_lengths[rng.below(5)] } else { usual }
      for edit voyage in fleet { sail_one_frame(edit voyage, verdict.ground, seconds) }
    }

    verdict = fleet_verdict(
      changed_near(verdict.harbor, fleet[rng.below(fleet.size)], edit rng),
      rng.below(2),
    )
    steer_all(edit fleet, verdict)
  }

  for edit voyage in fleet { sail_on(edit voyage, verdict.ground) }
}

test "toys keep their whole width over water, round every corner of a harbor" (seed: u32) {
  verdict = fleet_verdict(random_harbor(seed), 0)
  var fleet = at_anchor(verdict.stays)
  steer_all(edit fleet, verdict)
  for edit voyage in fleet {
    expect voyage.hop_left == 0.0
    sail_on(edit voyage, verdict.ground, seconds: frame_lengths[seed % 5])
  }
}

fn fleet_moored(verdict: Verdict) -> List<Voyage> {
  var fleet = at_anchor(verdict.stays)
  steer_all(edit fleet, verdict)
  for edit voyage in fleet { sail_on(edit voyage, verdict.ground) }
  fleet
}

// Each of these boats lies in the middle of a berth whose top left is (14, 4).
test "a moored boat is lifted out just when a block is put under some part of it" {
  (boat, jetty, from, to) = each(
    (pip, one(:tug_jetty, 13, 4, :east), 0, 1),
    (pip, one(:ferry_jetty, 13, 5, :east), 1, 1),
    (tuck, one(:ferry_jetty, 13, 5, :east), 0, 2),
    (duchess, one(:ferry_jetty, 13, 5, :east), 0, 2),
  )

  moored = fleet_moored(settle(Harbor([jetty], ToyBox {}), Grid.filled(0), [boat]))
  for dx in -1..=3 {
    for dy in -1..=3 {
      built_on = settle(Harbor([one(:quay, 14 + dx, 4 + dy)], ToyBox {}), Grid.filled(0), [boat])
      var fleet = copy moored
      steer_all(edit fleet, built_on)
      expect (fleet[0].hop_left > 0.0) == (from <= dx <= to and from <= dy <= to)
      sail_on(edit fleet[0], built_on.ground)
    }
  }
}

fn crosses(voyage: Voyage, place: Area) -> Bool {
  ([voyage.spot] + voyage.route).any(
    spot => spot.square(voyage.stay.guest.toy.beam).overlaps(place)
  )
}

fn can_go_round(voyage: Voyage, harbor: Harbor, places: [Area]) -> Bool {
  blocked = Grid.of(tile => if places.any(place => place.has(tile)) {
    Ground.quay
  } else {
    harbor.ground_at(tile)
  })

  Chart(blocked, voyage.stay.guest.toy.beam, voyage.goal()).reaches(voyage.spot)
}

test "two dinghies that swap berths sail round the tug that's moored between them" {
  jetties = [
    one(:dinghy_jetty, 10, 4, :south), one(:tug_jetty, 14, 3, :south),
    one(:dinghy_jetty, 20, 4, :south),
  ]

  harbor = Harbor(jetties, ToyBox {})
  var fleet = fleet_moored(settle(harbor, Grid.of(tile => tile.x), [tuck, pip, minnow]))
  steer_all(edit fleet, settle(harbor, Grid.of(tile => 30 - tile.x), [tuck, pip, minnow]))
  expect fleet.map(voyage => voyage.goal().x) == [14, 20, 10]
  expect fleet.map(voyage => crosses(voyage, fleet[0].destination())) == [true, false, false]
}

test "a toy crosses another's place only if it can't go round that one as well" (seed: u32) {
  harbor = random_harbor(seed)
  var fleet = at_anchor(fleet_verdict(harbor, 0).stays)

  // Other waves send the toys to one another's places.
  for waves in [0, 11, 22] {
    steer_all(edit fleet, fleet_verdict(harbor, waves))
    for i, voyage in fleet {
      others = (fleet[..i] + fleet[i + 1..]).map(other => other.destination())
      boats = (fleet[..i] + fleet[i + 1..]).filter(has_berth).map(tiles_under)
      missed = (boats + others).filter(place => not crosses(voyage, place))
      for crossed in others.filter(place => crosses(voyage, place)) {
        expect not can_go_round(voyage, harbor, missed + [crossed])
      }
    }

    for edit voyage in fleet { voyage.advance(harbor.ground(), 60.0) }
  }
}

fn distance(a: Voyage, b: Voyage) -> F64 { (a.x - b.x).hypot(a.y - b.y) }

// This is 0.84 of a tile for two dinghies, which is as close as they can be without touching.
fn overlaps(a: Voyage, b: Voyage) -> Bool {
  distance(a, b) < F64(Int(a.stay.guest.toy.beam) + b.stay.guest.toy.beam) / 2.0 - 0.16
}

test "Minnow is lifted over Pip, whose berth is the only gap in a wall" {
  level = levels[6]
  var harbor = Harbor(level.fixtures, level.toy_box)
  for piece in line_of(:quay, (14, 2), (14, 11)) + [one(:dinghy_jetty, 14, 1, :north)] {
    _ = harbor.place(piece)
  }

  var scene = Scene(level.rhythm, judge(harbor, level.rhythm, level.guests))
  for _ in 0..600 { scene.advance(1.0 / 60.0) }
  _ = harbor.place(one(:dinghy_jetty, 19, 2))
  scene.rebuild(level.rhythm, judge(harbor, level.rhythm, level.guests))
  expect scene.verdict.stays.map(stay => if stay.outcome is :settled(_, mm) { mm } else { -1 })
    == [20, 25, 37]

  var frames_over = 0
  for _ in 0..600 {
    scene.advance(1.0 / 60.0)
    (moored, passing) = (scene.voyages[0], scene.voyages[1])
    expect (moored.x - 14.5).hypot(moored.y - 0.5) < 0.01 and moored.lift() == 0.0
    expect is_over_water(passing, scene.verdict.ground)
    if overlaps(moored, passing) {
      expect passing.lift() == 1.0
      frames_over += 1
    }
  }

  passed = scene.voyages[1]
  expect frames_over > 10 and passed.has_arrived() and passed.lift() == 0.0
  expect (passed.x.to_fixed(1), passed.y.to_fixed(1)) == ("18.5", "2.5")
}

// Its walls have berths for gaps, so that toys often have no way round a moored boat.
fn gated_harbor(seed: u32) -> Harbor {
  var rng = random.new(seed), pieces = List<Piece>()
  jetties = [Kind.dinghy_jetty, :dinghy_jetty, :tug_jetty, :ferry_jetty]
  for x in [8 + rng.below(4), 14 + rng.below(4)] {
    for _ in 0..=rng.below(2) {
      pieces.push(
        one(jetties[rng.below(4)], x, rng.below(12), [Direction.north, :south][rng.below(2)])
      )
    }

    pieces += line_of(:quay, (x, 0), (x, 11))
  }

  for kind in jetties { pieces.push(one(kind, 12 + rng.below(12), rng.below(12))) }
  Harbor(pieces, ToyBox {})
}

fn is_at_rest(voyage: Voyage) -> Bool {
  (x, y) = voyage.destination().middle()
  voyage.has_arrived() and (voyage.x - x).hypot(voyage.y - y) < 0.01
}

// The tiles that a toy would lie on in the middle of its place.
fn tiles_under(voyage: Voyage) -> Area {
  (x, y) = voyage.destination().middle()
  half = F64(voyage.stay.guest.toy.beam) / 2.0
  side = Int((x + half).ceil() - (x - half).floor())
  Area { x: Int(x - half), y: Int(y - half), width: side, height: side }
}

test "no toy is ever afloat on top of one that's at rest, and each is set down again" (seed: u32) {
  var rng = random.new(seed)
  harbor = gated_harbor(seed)
  var fleet = at_anchor(fleet_verdict(harbor, 0).stays)
  ground = harbor.ground()

  // Other waves send the toys to one another's places, often before they've arrived.
  for frames in [rng.below(300), rng.below(60), 3000] {
    steer_all(edit fleet, fleet_verdict(harbor, rng.below(31)))
    seconds = frame_lengths[rng.below(5)]
    for _ in 0..frames {
      if fleet.all(is_at_rest) { break }
      advance_all(edit fleet, ground, seconds)
      for i, resting in fleet {
        if not is_at_rest(resting) { continue }
        for other in fleet[..i] + fleet[i + 1..] {
          expect not overlaps(resting, other) or other.lift() >= 0.5
        }
      }
    }
  }

  expect fleet.all(voyage => is_at_rest(voyage) and voyage.lift() == 0.0)
}

test "a toy crosses a moored boat only if other moored boats leave it no way round" (seed: u32) {
  harbor = if seed % 2 == 0 { gated_harbor(seed) } else { random_harbor(seed) }
  var fleet = at_anchor(fleet_verdict(harbor, 0).stays)
  for waves in [0, 11, 22] {
    steer_all(edit fleet, fleet_verdict(harbor, waves))
    for i, voyage in fleet {
      boats = (fleet[..i] + fleet[i + 1..]).filter(has_berth).map(tiles_under)
      missed = boats.filter(boat => not crosses(voyage, boat))
      for crossed in boats.filter(boat => crosses(voyage, boat)) {
        expect not can_go_round(voyage, harbor, missed + [crossed])
      }
    }

    for edit voyage in fleet { voyage.advance(harbor.ground(), 60.0) }
  }
}

fn has_berth(voyage: Voyage) -> Bool {
  voyage.stay.guest.toy != :surfer and voyage.stay.outcome is :settled(_, _)
}

test "toys that can all go round each other are never lifted on the way" (seed: u32) {
  verdict = fleet_verdict(random_harbor(seed), 0)
  var fleet = at_anchor(verdict.stays)
  steer_all(edit fleet, verdict)
  is_clear = List.filled_by(fleet.size, i => {
    (fleet[..i] + fleet[i + 1..]).all(other => not crosses(fleet[i], tiles_under(other)))
  })

  while not fleet.all(is_at_rest) {
    advance_all(edit fleet, verdict.ground, frame_lengths[seed % 5])
    for i, voyage in fleet { expect not is_clear[i] or voyage.lift() == 0.0 }
  }
}

test "a boat that has to cross a large berth goes round the dinghy in the middle of it" {
  pieces = [one(:ferry_jetty, 12, 3, :south), one(:dinghy_jetty, 20, 5)]
    + line_of(:quay, (12, 0), (12, 11))
  verdict = settle(Harbor(pieces, ToyBox {}), Grid.filled(0), [pip, minnow])
  var fleet = at_anchor(verdict.stays)
  steer_all(edit fleet, verdict)
  expect crosses(fleet[1], fleet[0].destination())
  expect not crosses(fleet[1], Tile { x: 12, y: 5 }.square(1))
}
