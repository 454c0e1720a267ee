import ./rules/harbor { Harbor, ToyBox }
import ./rules/guests { Guest, tuck }
import ./rules/levels { levels }
import ./rules/pieces { Piece, line_of, one }
import ./rules/verdict { Verdict, judge, settle }

fn verdict_among(pieces: [Piece], visitors: [Guest]) -> Verdict {
  judge(Harbor(pieces, ToyBox {}), :steady, visitors)
}

// Sails for half a minute, and checks that the toy is only over a piece while it's being lifted.
fn sail_on(edit voyage: Voyage, ground: Grid<Ground>) {
  for _ in 0..900 {
    voyage.advance(1.0 / 30.0)
    under = Tile { x: voyage.x.to_int_clamped(0, 23), y: voyage.y.to_int_clamped(0, 11) }
    expect voyage.hop_left > 0.0 or ground.at(under) == :water
  }

  expect voyage.has_arrived()
}

test "a tug sails round a wall to its berth, and is lifted out when the gap is closed" {
  pieces = line_of(:quay, (12, 0), (12, 9)) + [one(:tug_jetty, 13, 0, :east)]
  open = verdict_among(pieces, [tuck])
  var voyage = copy at_anchor(open.stays)[0]
  voyage.steer(open.stays[0], open.ground, open.stays)
  expect voyage.hop_left == 0.0
  sail_on(edit voyage, open.ground)
  expect (voyage.x.to_fixed(1), voyage.y.to_fixed(1)) == ("15.0", "1.0")

  closed = verdict_among(pieces + [one(:quay, 12, 10)], [tuck])
  voyage.steer(closed.stays[0], closed.ground, closed.stays)
  expect voyage.hop_left > 0.0
  sail_on(edit voyage, closed.ground)
  expect (voyage.x.to_fixed(1), voyage.y.to_fixed(1)) == ("5.0", "6.0")
}

test "the whole fleet gets where it's going, in any harbor" (pieces: List<Piece>) {
  waves = Grid.of(tile => (tile.x * 7 + tile.y * 13) % 31)
  judged = settle(Harbor(pieces, ToyBox {}), waves, levels[levels.size - 1].guests)
  var voyages = at_anchor(judged.stays)
  for i, edit voyage in voyages {
    voyage.steer(judged.stays[i], judged.ground, judged.stays)
    sail_on(edit voyage, judged.ground)
  }
}
