// The fixed run of waves that a harbor is judged over. It always starts from still water and lasts
// the same time, so its result depends on nothing but the ground and the rhythm.
import ./cells { cell_at, cell_count, cells_per_tile }
import ./grid { Area, Grid, Tile }
import ./harbor { Ground }
import ./rhythm { Rhythm }
import ./water { Water }

const run_ticks = 1080

// For each tile, the furthest that any of its water rose or fell during the run, in millimeters.
export fn survey(ground: Grid<Ground>, rhythm: Rhythm) -> Grid<Int> {
  peaks = peaks_of_run(ground, rhythm)
  Grid.of(tile => highest_on(tile, peaks).round().to_int() else panic("the water blew up"))
}

fn peaks_of_run(ground: Grid<Ground>, rhythm: Rhythm) -> List<F32> {
  var water = Water(ground), peaks = List.filled(cell_count, F32(0.0))
  for tick in 0..run_ticks {
    water.step(rhythm, tick)
    for cell in 0..cell_count { peaks[cell] = max(peaks[cell], water.heights[cell].abs()) }
  }

  peaks
}

fn highest_on(tile: Tile, peaks: [F32]) -> F32 {
  var highest: F32 = 0.0
  for y in tile.y * cells_per_tile..(tile.y + 1) * cells_per_tile {
    for x in tile.x * cells_per_tile..(tile.x + 1) * cells_per_tile {
      highest = max(highest, peaks[cell_at(x, y)])
    }
  }

  highest
}
