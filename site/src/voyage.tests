import ./rules/harbor { Harbor, ToyBox }
import ./rules/guests { Guest, tuck }
import ./rules/levels { levels }
import ./rules/pieces { Piece, line_of, one }
import ./rules/verdict { judge, settle }

fn verdict_among(pieces: [Piece], visitors: [Guest]) -> Verdict {
  judge(Harbor(pieces, ToyBox {}), :steady, visitors)
}

// Sails for half a minute, and checks that the toy is only over a piece while it's being lifted.
fn sail_on(edit voyage: Voyage, ground: Grid<Ground>) {
  for _ in 0..900 {
    voyage.advance(1.0 / 30.0)
    under = Tile { x: voyage.x.to_int_clamped(0, 23), y: voyage.y.to_int_clamped(0, 11) }
    expect voyage.hop_left > 0.0 or ground.at(under) == :water
  }

  expect voyage.has_arrived()
}

test "a tug sails round a wall to its berth, and is lifted out when the gap is closed" {
  pieces = line_of(:quay, (12, 0), (12, 9)) + [one(:tug_jetty, 13, 0, :east)]
  open = verdict_among(pieces, [tuck])
  var fleet = at_anchor(open.stays)
  steer_all(edit fleet, open)
  expect fleet[0].hop_left == 0.0
  sail_on(edit fleet[0], open.ground)
  expect (fleet[0].x.to_fixed(1), fleet[0].y.to_fixed(1)) == ("15.0", "1.0")

  closed = verdict_among(pieces + [one(:quay, 12, 10)], [tuck])
  steer_all(edit fleet, closed)
  expect fleet[0].hop_left > 0.0
  sail_on(edit fleet[0], closed.ground)
  expect (fleet[0].x.to_fixed(1), fleet[0].y.to_fixed(1)) == ("5.0", "6.0")
}

test "the whole fleet gets where it's going, in any harbor" (pieces: List<Piece>) {
  waves = Grid.of(tile => (tile.x * 7 + tile.y * 13) % 31)
  judged = settle(Harbor(pieces, ToyBox {}), waves, levels[levels.size - 1].guests)
  var voyages = at_anchor(judged.stays)
  steer_all(edit voyages, judged)
  for edit voyage in voyages { sail_on(edit voyage, judged.ground) }
}
