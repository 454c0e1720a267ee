import ./grid { Area, all_tiles }
import ./guests { kai, pip, tuck }
import ./harbor { ToyBox }
import ./pieces { Piece, line_of, one }

fn outcomes(pieces: [Piece], guests: [Guest]) -> List<Outcome> {
  judge(Harbor(pieces, ToyBox {}), :steady, guests).stays.map(stay => stay.outcome)
}

test "a boat without a berth is told why" {
  narrow_gap = line_of(:quay, (12, 0), (12, 10))
  expect outcomes([one(:dinghy_jetty, 20, 4)], [tuck]) == [:nothing_fits]
  expect outcomes(narrow_gap + [one(:tug_jetty, 20, 4)], [tuck]) == [:no_channel]
  expect outcomes([one(:tug_jetty, 20, 4)], [pip, tuck])[1] == :all_taken
}

test "a boat passes an exposed berth for a sheltered one" {
  beach = line_of(:sponge, (12, 0), (12, 10))
  [:settled(area, _)] = outcomes(beach + [one(:dinghy_jetty, 9, 4), one(:dinghy_jetty, 20, 4)], [
    pip,
  ]) else panic("no berth")
  expect area == Area { x: 19, y: 4, width: 1, height: 1 }
}

test "a sealed berth is dead calm, and no use" {
  pieces = line_of(:quay, (12, 0), (12, 11)) + [one(:dinghy_jetty, 20, 4)]
  verdict = judge(Harbor(pieces, ToyBox {}), :steady, [pip])
  expect verdict.berths[0].waves == 0 and verdict.stays[0].outcome == :no_channel
  expect not verdict.is_everyone_happy()
}

test "the first surfer gets the roughest tile, and the second keeps clear" {
  pieces = line_of(:quay, (14, 0), (14, 6)) + line_of(:quay, (10, 6), (13, 6))
  verdict = judge(Harbor(pieces, ToyBox {}), :steady, [kai, kai])
  [:settled(first, highest), :settled(second, _)] =
    verdict.stays.map(stay => stay.outcome) else panic("no surf")
  expect all_tiles().filter(tile => tile.x >= 7).map(tile => verdict.waves.at(tile)).max()
    == highest
  expect (first.x - second.x).abs() + (first.y - second.y).abs() >= 3
}

test "a surfer stays out of berths, and can be shut out" {
  wall = line_of(:quay, (7, 2), (7, 11)) + line_of(:quay, (8, 0), (8, 1))
  expect outcomes(wall, [kai, kai]) is [:settled(_, _), :all_taken]
  expect outcomes(wall + [one(:dinghy_jetty, 7, 0, :south)], [kai]) == [:no_channel]
}

test "waves of just the height that a guest wishes for are good enough" {
  area = Area { x: 9, y: 0, width: 1, height: 1 }
  expect [9, 10].map(waves => Stay { guest: pip, outcome: :settled(area, waves) }.is_happy())
    == [true, false]
  expect [79, 80].map(waves => Stay { guest: kai, outcome: :settled(area, waves) }.is_happy())
    == [false, true]
}

test "the waves don't depend on how a harbor came to be built" {
  pieces = line_of(:quay, (14, 0), (16, 6))
  var harbor = Harbor([], ToyBox { quays: 20, sponges: 1 })
  _ = harbor.place(one(:sponge, 9, 9))
  for piece in reverse pieces { _ = harbor.place(piece) }
  _ = harbor.lift(Tile { x: 9, y: 9 })
  expect judge(harbor, :steady, []).waves == judge(Harbor(pieces, ToyBox {}), :steady, []).waves
}

test "the water that's out of reach is what lies past a gap that's too narrow" {
  harbor = Harbor(line_of(:quay, (20, 0), (20, 10)) + [one(:tug_jetty, 23, 4)], ToyBox {})
  expect settle(harbor, Grid.filled(0), [pip]).out_of_reach().is_empty()

  // That's the gap and the three columns behind it, less the jetty's two tiles.
  expect settle(harbor, Grid.filled(0), [tuck]).out_of_reach().size == 1 + 3 * 12 - 2
}

test "a surfer may come within three steps of another, and no closer" {
  (dx, dy) = (each(-4..=4), each(-4..=4))
  (best, next_best, third) =
    (Tile { x: 15, y: 6 }, Tile { x: 15 + dx, y: 6 + dy }, Tile { x: 23, y: 0 })
  var waves = Grid.filled(0)
  for (tile, height) in [(third, 70), (next_best, 80), (best, 90)] { waves.set(tile, height) }
  second = if dx.abs() + dy.abs() >= 3 {
    Outcome.settled(next_best.square(1), 80)
  } else {
    Outcome.settled(third.square(1), 70)
  }

  stays = settle(Harbor([], ToyBox {}), waves, [kai, kai]).stays
  expect stays.map(stay => stay.outcome) == [:settled(best.square(1), 90), second]
}
