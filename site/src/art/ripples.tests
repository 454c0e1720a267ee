import random
import ../rules/cells { cell_count, cells_of }
import ../rules/channels { Chart, open_water }
import ../rules/grid { Grid, Tile, all_tiles }
import ../rules/harbor { Ground }
import ../rules/water { Water }

fn green_of_level_water(height: F32) -> Int {
  pixels = paint_water(List.filled(cell_count, height), List.filled(cell_count, F32(1.0)))
  List.filled_by(100, i => Int(pixels[i * 4 + 1])).sum()
}

test "the higher the water, the paler it's painted" {
  heights: List<F32> = [-60.0, -20.0, 0.0, 20.0, 60.0]
  greens = heights.map(height => green_of_level_water(height))
  for i in 1..greens.size { expect greens[i - 1] < greens[i] }
}

fn pixels_of(tile: Tile, picture: [u8]) -> List<u8> {
  side = picture_width / 24
  List
    .filled_by(side, y => ((tile.y * side + y) * picture_width + tile.x * side) * 4)
    .flat_map(from => picture[from..from + side * 4])
}

test "no wave is painted behind blocks that touch only at their corners" {
  var water = Water(Grid.of(tile => if tile.x + tile.y == 19 { Ground.quay } else { :water }))
  still = paint_water(water.heights, water.freedoms)
  for tick in 0..300 { water.step(:steady, tick) }
  rolling = paint_water(water.heights, water.freedoms)
  changed = [13, 14].map(
    x => pixels_of(Tile { x, y: x - 8 }, rolling) != pixels_of(Tile { x, y: x - 8 }, still)
  )
  expect changed == [true, false]
}

// Blocks are scattered so thickly that they seal off basins of all shapes, with waves inside them.
test "what the bather does next changes nothing behind quay, in the water or its picture" {
  var rng = random.new(each(1..=8)), ground = Grid.filled(Ground.water)
  for tile in all_tiles() {
    if tile.x >= 7 and rng.below(3) == 0 { ground.set(tile, :quay) }
  }

  var lazy = Water(Grid.filled(Ground.water))
  for tick in 0..300 { lazy.step(:steady, tick) }
  lazy.reshape(ground)
  var giddy = copy lazy
  for tick in 300..600 {
    lazy.step(:lazy, tick)
    giddy.step(:giddy, tick)
  }

  chart = Chart(ground, 1, open_water)
  basins = all_tiles()
    .filter(tile => tile.x >= 7 and ground.at(tile) == :water and not chart.reaches(tile))
  expect basins.flat_map(cells_of).any(cell => lazy.heights[cell].abs() > 1.0)
  expect basins.flat_map(cells_of).all(cell => lazy.heights[cell] == giddy.heights[cell])

  (one, other) =
    (paint_water(lazy.heights, lazy.freedoms), paint_water(giddy.heights, giddy.freedoms))
  expect one != other
  expect basins.filter(tile => pixels_of(tile, one) != pixels_of(tile, other)) == []
}
