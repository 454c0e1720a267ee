// What it means for quay to seal off a part of the bath. The claims that waves never pass through
// quay, in water.stet and survey.stet, are stated in these terms.
import ./cells { cell_count, cells_across, tile_of }
import ./grid { Grid, Tile, first_open_column }
import ./harbor { Ground }

// A basin is any set of tiles. It's sealed if the bather is outside it, and every tile that shares
// a side with it is quay.
pub spec fn is_sealed(basin: Grid<Bool>, ground: Grid<Ground>) -> Bool {
  every tile: Tile {
    if basin.at(tile) {
      tile.x >= first_open_column and every other: Tile {
        if tile.steps_to(other) == 1 { basin.at(other) or ground.at(other) == :quay }
      }
    }
  }
}

pub spec fn is_inside(basin: Grid<Bool>, cell: Int) -> Bool {
  0 <= cell < cell_count and tile_of(cell) is some(tile) and basin.at(tile)
}

pub spec fn is_solid(ground: Grid<Ground>, cell: Int) -> Bool {
  0 <= cell < cell_count and if tile_of(cell) is some(tile) { ground.at(tile) == :quay }
}

// Whether no water can cross the basin's edge between these two cells.
pub spec fn is_tight(basin: Grid<Bool>, ground: Grid<Ground>, a: Int, b: Int) -> Bool {
  is_inside(basin, a) == is_inside(basin, b) or is_solid(ground, a) or is_solid(ground, b)
}

// A basin that's sealed tile by tile is also sealed cell by cell.
pub proof fn has_no_leak(basin: Grid<Bool>, ground: Grid<Ground>, cell: Int) {
  require is_sealed(basin, ground), 0 <= cell < cell_count - cells_across
  claim is_tight(basin, ground, cell, cell + 1)
  claim is_tight(basin, ground, cell, cell + cells_across)
}
