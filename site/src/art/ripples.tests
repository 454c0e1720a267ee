import ../rules/cells { cell_count }

fn green_of_level_water(height: F32) -> Int {
  pixels = paint_water(List.filled(cell_count, height), List.filled(cell_count, F32(1.0)))
  List.filled_by(100, i => Int(pixels[i * 4 + 1])).sum()
}

test "the higher the water, the paler it's painted" {
  heights: List<F32> = [-60.0, -20.0, 0.0, 20.0, 60.0]
  greens = heights.map(height => green_of_level_water(height))
  for i in 1..greens.size { expect greens[i - 1] < greens[i] }
}
