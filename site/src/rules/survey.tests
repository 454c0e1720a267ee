import ./harbor { Harbor, ToyBox }
import ./pieces { Piece, line_of, one }

fn waves_among(pieces: [Piece], rhythm: Rhythm = :steady) -> Grid<Int> {
  survey(Harbor(pieces, ToyBox {}).ground(), rhythm)
}

fn highest_in(waves: Grid<Int>, area: Area) -> Int {
  grid.all_tiles().filter(tile => area.has(tile)).map(tile => waves.at(tile)).max() else 0
}

// The waves along the middle of the bath, between two columns.
fn along(waves: Grid<Int>, from: Int, to: Int) -> List<Int> {
  List.filled_by(to - from + 1, i => waves.at(Tile { x: from + i, y: 5 }))
}

const far_end = Area { x: 16, y: 0, width: 8, height: 12 }

test "waves bounce off a quay, and pile up to nearly twice their height" {
  passing = waves_among(line_of(:sponge, (15, 0), (15, 11))).at(Tile { x: 14, y: 5 })
  bounced = waves_among(line_of(:quay, (15, 0), (15, 11))).at(Tile { x: 14, y: 5 })
  expect passing >= 15
  expect passing * 17 <= bounced * 10 <= passing * 23
}

test "waves die on a sponge, with no echo in front and little left behind" {
  waves = waves_among(line_of(:sponge, (14, 0), (14, 11)) + line_of(:sponge, (15, 0), (15, 11)))

  // An echo would make bands of high and low water.
  in_front = along(waves, 8, 13)
  expect (in_front.max() else 99) - (in_front.min() else 0) <= 3
  expect highest_in(waves, far_end) <= 3
}

test "waves spread through a gap, into the corners beside it" {
  waves = waves_among(line_of(:quay, (15, 0), (15, 4)) + line_of(:quay, (15, 6), (15, 11)))
  expect waves.at(Tile { x: 16, y: 0 }) >= 5 and waves.at(Tile { x: 16, y: 11 }) >= 5
}

test "nothing gets past a wall of quay" (rhythm: Rhythm) {
  waves = waves_among(line_of(:quay, (15, 0), (15, 11)), rhythm)
  expect waves.at(Tile { x: 14, y: 5 }) >= 20
  expect highest_in(waves, far_end) == 0
}

test "nothing leaks between blocks that touch only at their corners" {
  waves = waves_among([one(:quay, 12, 4), one(:quay, 11, 5), one(:quay, 13, 5), one(:quay, 12, 6)])
  expect waves.at(Tile { x: 11, y: 4 }) >= 10 and waves.at(Tile { x: 12, y: 5 }) == 0
}

test "waves run under a jetty" {
  jetties = List.filled_by(4, i => one(:ferry_jetty, 12, 3 * i + 1))
  expect highest_in(waves_among(jetties), far_end) * 10 >= highest_in(waves_among([]), far_end) * 9
}
