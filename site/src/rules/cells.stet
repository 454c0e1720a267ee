// The water is worked out on cells, which are finer than tiles. A ring of solid cells stands for
// the side of the bath, so that every wet cell has four neighbors.
import ./grid { Tile }

pub const cells_per_tile = 4
pub const cells_across = grid.columns * cells_per_tile + 2
pub const cells_down = grid.rows * cells_per_tile + 2
pub const cell_count = cells_across * cells_down

// Cells are numbered in reading order. Here x and y count from the first cell inside the ring.
pub fn cell_at(x: Int, y: Int) -> Int { (y + 1) * cells_across + x + 1 }

// Returns none for a cell of the ring.
pub fn tile_of(cell: Int) -> Tile? {
  (x, y) = (cell % cells_across - 1, cell / cells_across - 1)
  if x < 0 or y < 0 { return none }
  Tile.at(x / cells_per_tile, y / cells_per_tile)
}

pub fn cells_of(tile: Tile) -> List<Int> {
  claim every cell in result { 0 <= cell < cell_count and tile_of(cell) == tile }
  claim every cell in 0..cell_count {
    if tile_of(cell) == tile { result.has(cell) }
  }

  (left, top) = (tile.x * cells_per_tile, tile.y * cells_per_tile)
  List.filled_by(
    cells_per_tile * cells_per_tile,
    i => cell_at(left + i % cells_per_tile, top + i / cells_per_tile),
  )
}

test "a tile has all the cells that say it's theirs" (tile: Tile) {
  expect cells_of(tile)
    == List.filled_by(cell_count, cell => cell).filter(cell => tile_of(cell) == tile)
}
