// The fixed run of waves that a harbor is judged over. It always starts from still water and lasts
// the same time, so its result depends on nothing but the ground and the rhythm.
import ./basins { is_inside, is_sealed }
import ./cells { cell_count, cells_of }
import ./grid { Area, Grid, Tile }
import ./harbor { Ground }
import ./rhythm { Rhythm }
import ./water { Water }

const run_ticks = 1080

// For each tile, the furthest that any of its water rose or fell during the run, in millimeters.
export fn survey(ground: Grid<Ground>, rhythm: Rhythm) -> Grid<Int> {
  claim every basin: Grid<Bool> {
    if is_sealed(basin, ground) {
      every tile: Tile {
        if basin.at(tile) { result.at(tile) == 0 }
      }
    }
  }

  peaks = peaks_of_run(ground, rhythm)
  Grid.of(tile => highest_on(tile, peaks))
}

spec fn is_flat_in(basin: Grid<Bool>, peaks: [F32]) -> Bool {
  every cell in 0..peaks.size {
    if is_inside(basin, cell) { peaks[cell] == 0.0 }
  }
}

fn peaks_of_run(ground: Grid<Ground>, rhythm: Rhythm) -> List<F32> {
  claim result.size == cell_count
  claim every basin: Grid<Bool> {
    if is_sealed(basin, ground) { is_flat_in(basin, result) }
  }

  var water = Water(ground), peaks = List.filled(cell_count, F32(0.0))
  for tick in 0..run_ticks {
    invariant every basin: Grid<Bool> {
      if is_sealed(basin, ground) { water.is_still_in(basin) and is_flat_in(basin, peaks) }
    }

    water.step(rhythm, tick)
    for cell in 0..cell_count { peaks[cell] = max(peaks[cell], water.heights[cell].abs()) }
  }

  peaks
}

fn highest_on(tile: Tile, peaks: [F32]) -> Int {
  require peaks.size == cell_count
  claim every basin: Grid<Bool> {
    if basin.at(tile) and is_flat_in(basin, peaks) { result == 0 }
  }

  var highest: F32 = 0.0
  for cell in cells_of(tile) {
    invariant every basin: Grid<Bool> {
      if basin.at(tile) and is_flat_in(basin, peaks) { highest == 0.0 }
    }

    highest = max(highest, peaks[cell])
  }

  highest.round().to_int() else panic("a wave's height isn't a number")
}
