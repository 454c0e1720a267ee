import ../rules/cells { cell_count }
import ../rules/grid { Grid, Tile }
import ../rules/harbor { Ground }
import ../rules/water { Water }

fn green_of_level_water(height: F32) -> Int {
  pixels = paint_water(List.filled(cell_count, height), List.filled(cell_count, F32(1.0)))
  List.filled_by(100, i => Int(pixels[i * 4 + 1])).sum()
}

test "the higher the water, the paler it's painted" {
  heights: List<F32> = [-60.0, -20.0, 0.0, 20.0, 60.0]
  greens = heights.map(height => green_of_level_water(height))
  for i in 1..greens.size { expect greens[i - 1] < greens[i] }
}

fn pixels_of(tile: Tile, picture: [u8]) -> List<u8> {
  side = picture_width / 24
  List
    .filled_by(side, y => ((tile.y * side + y) * picture_width + tile.x * side) * 4)
    .flat_map(from => picture[from..from + side * 4])
}

test "no wave is painted behind blocks that touch only at their corners" {
  var water = Water(Grid.of(tile => if tile.x + tile.y == 19 { Ground.quay } else { :water }))
  still = paint_water(water.heights, water.freedoms)
  for tick in 0..300 { water.step(:steady, tick) }
  rolling = paint_water(water.heights, water.freedoms)
  changed = [13, 14].map(
    x => pixels_of(Tile { x, y: x - 8 }, rolling) != pixels_of(Tile { x, y: x - 8 }, still)
  )
  expect changed == [true, false]
}
