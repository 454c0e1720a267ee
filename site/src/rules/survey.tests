import ./grid { Area }
import ./harbor { Harbor, ToyBox }
import ./pieces { Piece, line_of, one }

fn waves_among(pieces: [Piece], rhythm: Rhythm = :steady) -> Grid<Int> {
  survey(Harbor(pieces, ToyBox {}).ground(), rhythm)
}

fn highest_in(waves: Grid<Int>, area: Area) -> Int {
  grid.all_tiles().filter(tile => area.has(tile)).map(tile => waves.at(tile)).max() else 0
}

// The waves along the middle of the bath, between two columns.
fn along(waves: Grid<Int>, from: Int, to: Int) -> List<Int> {
  List.filled_by(to - from + 1, i => waves.at(Tile { x: from + i, y: 5 }))
}

const far_end = Area { x: 16, y: 0, width: 8, height: 12 }

test "waves bounce off a quay, and pile up to nearly twice their height" {
  passing = waves_among(line_of(:sponge, (15, 0), (15, 11))).at(Tile { x: 14, y: 5 })
  bounced = waves_among(line_of(:quay, (15, 0), (15, 11))).at(Tile { x: 14, y: 5 })
  expect passing >= 15
  expect passing * 17 <= bounced * 10 <= passing * 23
}

test "waves die on a sponge, with no echo in front and little left behind" {
  waves = waves_among(line_of(:sponge, (14, 0), (14, 11)) + line_of(:sponge, (15, 0), (15, 11)))

  // An echo would make bands of high and low water.
  in_front = along(waves, 8, 13)
  expect (in_front.max() else 99) - (in_front.min() else 0) <= 3
  expect highest_in(waves, far_end) <= 3
}

test "waves spread through a gap, into the corners beside it" {
  waves = waves_among(line_of(:quay, (15, 0), (15, 4)) + line_of(:quay, (15, 6), (15, 11)))
  expect waves.at(Tile { x: 16, y: 0 }) >= 5 and waves.at(Tile { x: 16, y: 11 }) >= 5
}

test "nothing gets past a wall of quay" (rhythm: Rhythm) {
  waves = waves_among(line_of(:quay, (15, 0), (15, 11)), rhythm)
  expect waves.at(Tile { x: 14, y: 5 }) >= 20
  expect highest_in(waves, far_end) == 0
}

test "nothing leaks between blocks that touch only at their corners" {
  waves = waves_among([one(:quay, 12, 4), one(:quay, 11, 5), one(:quay, 13, 5), one(:quay, 12, 6)])
  expect waves.at(Tile { x: 11, y: 4 }) >= 10 and waves.at(Tile { x: 12, y: 5 }) == 0
}

test "waves run under a jetty" {
  jetties = List.filled_by(4, i => one(:ferry_jetty, 12, 3 * i + 1))
  expect highest_in(waves_among(jetties), far_end) * 10 >= highest_in(waves_among([]), far_end) * 9
}

// The run again, written plainly and in F64s, with none of the game's constants or helpers. Every
// par and every saved score was earned on these waves, so a change to them has to be made here too.
fn plain_run(ground: Grid<Ground>, period: Int) -> Grid<F64> {
  (across, down) = (96, 48)
  keeps = List.filled_by(across * down, i => {
    tile = Tile { x: i % across / 4, y: i / across / 4 }
    match ground.at(tile) {
      :quay => 0.0
      :sponge => 0.9
      :deck => 0.996
      :water => if tile.x < 2 { 0.93 } else { 0.9985 }
    }
  })

  flat = List.filled(across * down, 0.0)
  var heights = copy flat, east = copy flat, south = copy flat, peaks = copy flat
  for tick in 0..18 * 60 {
    for y in 0..down { heights[y * across + 11] += 14.0 * plain_sine(tick, period) }
    for i in 0..across * down {
      if i % across < across - 1 {
        east[i] = (east[i] + (heights[i] - heights[i + 1]) / 8.0) * min(keeps[i], keeps[i + 1])
      }

      if i / across < down - 1 {
        below = i + across
        south[i] = (south[i] + (heights[i] - heights[below]) / 8.0) * min(keeps[i], keeps[below])
      }
    }

    for i in 0..across * down {
      from_west = if i % across > 0 { east[i - 1] } else { 0.0 }
      from_north = if i >= across { south[i - across] } else { 0.0 }
      heights[i] = (heights[i] + from_west + from_north - east[i] - south[i]) * keeps[i]
      peaks[i] = max(peaks[i], heights[i].abs())
    }
  }

  var highest = Grid.filled(0.0)
  for i, peak in peaks {
    tile = Tile { x: i % across / 4, y: i / across / 4 }
    highest.set(tile, max(highest.at(tile), peak))
  }

  highest
}

// Bhaskara's formula, as it's usually given in degrees.
fn plain_sine(tick: Int, period: Int) -> F64 {
  degrees = F64(tick % period) * 360.0 / F64(period)
  arch = (degrees % 180.0) * (180.0 - degrees % 180.0)
  (if degrees < 180.0 { 4.0 } else { -4.0 }) * arch / (40500.0 - arch)
}

// The extra hundredth of a millimeter is for the game's F32s.
fn expect_plain_heights(pieces: [Piece], rhythm: Rhythm, period: Int) {
  ground = Harbor(pieces, ToyBox {}).ground()
  (waves, plain) = (survey(ground, rhythm), plain_run(ground, period))
  expect grid.all_tiles().filter(tile => (F64(waves.at(tile)) - plain.at(tile)).abs() > 0.51) == []
}

test "each tile's height is its furthest rise or fall in 18 seconds, to the nearest millimeter" {
  (rhythm, period) = each((Rhythm.lazy, 90), (Rhythm.steady, 60), (Rhythm.giddy, 40))

  // Behind the narrow gap, the water is still getting rougher as the run ends.
  basin = line_of(:quay, (15, 0), (15, 4)) + line_of(:quay, (15, 6), (15, 11))
  beach = line_of(:sponge, (9, 0), (11, 2))
  expect_plain_heights(basin + beach + [one(:ferry_jetty, 12, 8)], rhythm, period)
}

test "any harbor gets the heights of the plain run" (pieces: List<Piece>) {
  set_time_limit(3m)
  expect_plain_heights(pieces, :steady, 60)
}
