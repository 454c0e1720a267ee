// The fixed run of waves that a harbor is judged over. It always starts from still water and lasts
// the same time, so its result depends on nothing but the ground and the rhythm.
import ./basins { is_inside, is_sealed }
import ./cells { cell_count, cells_of }
import ./fixed_run { is_height_of, swing, water_after }
import ./grid { Grid, Tile }
import ./harbor { Ground }
import ./rhythm { Rhythm }
import ./water { Water }

const run_ticks = 1080

// For each tile, the furthest that any of its water rose or fell during the run, in millimeters.
export fn survey(ground: Grid<Ground>, rhythm: Rhythm) -> Grid<Int> {
  claim every tile: Tile { is_height_of(tile, ground, rhythm, result.at(tile)) }
  claim every basin: Grid<Bool> {
    if is_sealed(basin, ground) {
      every tile: Tile {
        if basin.at(tile) { result.at(tile) == 0 }
      }
    }
  }

  peaks = peaks_of_run(ground, rhythm)
  Grid.of(tile => highest_on(tile, peaks))
}

// A peak that isn't a number is let off here, since `highest_on` panics at one.
spec fn is_peak_of(cell: Int, ground: Grid<Ground>, rhythm: Rhythm, ticks: Int, peak: F32) -> Bool {
  peak.is_nan()
    or (identical(peak.abs(), peak)
      and (any tick in 0..=ticks { identical(swing(cell, ground, rhythm, tick), peak) })
      and every tick in 0..=ticks { swing(cell, ground, rhythm, tick) <= peak })
}

spec fn is_flat_in(basin: Grid<Bool>, peaks: [F32]) -> Bool {
  every cell in 0..peaks.size {
    if is_inside(basin, cell) { peaks[cell] == 0.0 }
  }
}

fn peaks_of_run(ground: Grid<Ground>, rhythm: Rhythm) -> List<F32> {
  claim result.size == cell_count
  claim every cell in 0..cell_count { is_peak_of(cell, ground, rhythm, run_ticks, result[cell]) }
  claim every basin: Grid<Bool> {
    if is_sealed(basin, ground) { is_flat_in(basin, result) }
  }

  var water = Water(ground), peaks = List.filled(cell_count, F32(0.0))
  for tick in 0..run_ticks {
    invariant identical(water_after(ground, rhythm, tick), some(water))
    invariant every cell in 0..cell_count { is_peak_of(cell, ground, rhythm, tick, peaks[cell]) }
    invariant every basin: Grid<Bool> {
      if is_sealed(basin, ground) { water.is_still_in(basin) and is_flat_in(basin, peaks) }
    }

    water.step(rhythm, tick)
    for cell in 0..cell_count { peaks[cell] = max(peaks[cell], water.heights[cell].abs()) }
  }

  peaks
}

fn highest_on(tile: Tile, peaks: [F32]) -> Int {
  require peaks.size == cell_count
  proved require every peak in peaks { peak.is_nan() or identical(peak.abs(), peak) }
  claim any furthest in cells_of(tile) {
    peaks[furthest].round().to_int() == result
      and every cell in cells_of(tile) { peaks[cell] <= peaks[furthest] }
  }

  claim every basin: Grid<Bool> {
    if basin.at(tile) and is_flat_in(basin, peaks) { result == 0 }
  }

  var highest: F32 = 0.0
  cells = cells_of(tile)
  for done, cell in cells {
    invariant highest.is_nan() or every i in 0..done { peaks[cells[i]] <= highest }
    invariant highest.is_nan()
      or if done == 0 {
        identical(highest, 0.0)
      } else {
        any i in 0..done { identical(peaks[cells[i]], highest) }
      }

    invariant every basin: Grid<Bool> {
      if basin.at(tile) and is_flat_in(basin, peaks) { highest == 0.0 }
    }

    highest = max(highest, peaks[cell])
  }

  highest.round().to_int() else panic("a wave's height isn't a number")
}
