// What a tile's height means, in terms of the water at every tick of the run. Only claims use this.
import ./cells { cells_of }
import ./grid { Grid, Tile }
import ./harbor { Ground }
import ./rhythm { Rhythm }
import ./water { Water }

// At some moment of the run, some of the tile's water was this far from still, to the nearest
// millimeter, and none of it ever went further. The 18 seconds are spelled out again here, so that
// a slip in the survey's `run_ticks` can't change the rule too.
pub spec fn is_height_of(tile: Tile, ground: Grid<Ground>, rhythm: Rhythm, height: Int) -> Bool {
  opaque
  any furthest in cells_of(tile) {
    any moment in 0..=18 * 60 {
      peak = swing(furthest, ground, rhythm, moment)
      peak.round().to_int() == height and every cell in cells_of(tile) {
        every tick in 0..=18 * 60 { swing(cell, ground, rhythm, tick) <= peak }
      }
    }
  }
}

// How far above or below the still level a cell is, after this many ticks.
pub spec fn swing(cell: Int, ground: Grid<Ground>, rhythm: Rhythm, ticks: Int) -> F32 {
  water = water_after(ground, rhythm, ticks) else return 0.0
  (water.heights.get(cell) else 0.0).abs()
}

// These three are optional only because a proof can't suppose that a call in a recursion returns.
pub spec fn water_after(ground: Grid<Ground>, rhythm: Rhythm, ticks: Int) -> Water? {
  if ticks <= 0 { return still(ground) }
  stepped(try water_after(ground, rhythm, ticks - 1), rhythm, try Int.of(ticks - 1))
}

fn still(ground: Grid<Ground>) -> Water? { Water(ground) }

fn stepped(water: Water, rhythm: Rhythm, tick: Int) -> Water? {
  var next = water
  next.step(rhythm, tick)
  next
}
