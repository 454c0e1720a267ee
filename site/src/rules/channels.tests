import ./harbor { Harbor, ToyBox }
import ./pieces { Kind, Piece, line_of, one }

const far_end = Tile { x: 20, y: 8 }

fn chart_among(pieces: [Piece], beam: Beam) -> Chart {
  Chart(Harbor(pieces, ToyBox {}).ground(), beam, open_water)
}

test "a boat passes a gap only if that's as wide as its beam" {
  (gap, beam, kind) = (each(0..4), each(1..4), each(Kind.quay, Kind.sponge))
  wall = line_of(kind, (12, 0), (12, 3)) + line_of(kind, (12, 4 + gap), (12, 11))
  expect chart_among(wall, beam).reaches(far_end) == (beam <= gap)
}

test "no boat squeezes between blocks that touch at a corner" {
  wall = line_of(:quay, (12, 0), (12, 5)) + line_of(:quay, (13, 6), (13, 11))
  expect not chart_among(wall, 1).reaches(far_end)
}

test "a channel is only as wide as its narrowest bend" {
  walls = line_of(:quay, (12, 0), (12, 8)) + line_of(:quay, (15, 3), (15, 11))
  expect chart_among(walls, 2).reaches(far_end) and not chart_among(walls, 3).reaches(far_end)
}

test "no boat goes under a jetty, or over the bather" {
  chart = chart_among(List.filled_by(4, i => one(:ferry_jetty, 12, 3 * i + 1)), 1)
  expect chart.reaches(Tile { x: 11, y: 0 })
  expect not chart.reaches(far_end) and not chart.reaches(Tile { x: 3, y: 0 })
}

test "a route takes the short way round a wall" {
  chart = chart_among(line_of(:quay, (12, 0), (12, 8)), 1)

  // It goes nine tiles down to the wall's end, nine across and nine back up.
  expect chart.route_from(Tile { x: 13, y: 0 })?.size == 1 + 27
}
