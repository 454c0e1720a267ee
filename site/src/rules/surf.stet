// Where the surfers go.
import ./channels { Chart }
import ./grid { Area, Grid, Tile, all_tiles, first_harbor_column }

// Surfers keep at least this many steps apart.
const elbow_room = 3

// The tiles of the harbor that a surfer can paddle to, apart from the berths.
pub fn surfable_tiles(chart: Chart, berths: [Area]) -> List<Tile> {
  claim every tile: Tile {
    result.has(tile)
      == (tile.x >= first_harbor_column
        and chart.reaches(tile)
        and every berth in berths { not berth.has(tile) })
  }

  all_tiles().filter(
    tile => tile.x >= first_harbor_column
      and chart.reaches(tile)
      and not berths.any(berth => berth.has(tile))
  )
}

// The roughest of the tiles that's clear of the surfers who came earlier.
pub fn roughest_spot(tiles: [Tile], waves: Grid<Int>, taken: [Tile]) -> Tile? {
  claim if result is some(spot) {
    tiles.has(spot) and is_clear(spot, taken) and not taken.has(spot)
  }

  claim every tile in tiles {
    if is_clear(tile, taken) { result is some(spot) and waves.at(spot) >= waves.at(tile) }
  }

  tiles.filter(tile => is_clear(tile, taken)).max_by(tile => waves.at(tile))
}

fn is_clear(tile: Tile, taken: [Tile]) -> Bool {
  taken.all(other => other.steps_to(tile) >= elbow_room)
}
