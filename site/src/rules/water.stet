// Shallow water. Each cell has a height, and water flows across its sides from high to low. That's
// all it takes for waves to reflect, spread through gaps and pile up.
//
// Heights are in millimeters.
import ./basins { has_no_leak, is_inside, is_sealed, is_solid, is_tight }
import ./cells { cell_at, cell_count, cells_across, cells_per_tile, tile_of }
import ./grid { Grid, Tile }
import ./harbor { Ground }
import ./rhythm { Rhythm }

// Each tick, a flow grows by this part of the drop between its two cells. It sets the waves' speed,
// at about five tiles a second.
const gravity: F32 = 0.125

// The part of its motion that water keeps from one tick to the next.
type Freedom = F32 where 0.0 <= it <= 1.0

table freedom_on(ground: Ground) -> Freedom {
  :water  => 0.9985
  :deck   => 0.996
  :sponge => 0.9
  :quay   => 0.0
}

// The bather's body soaks up the waves that come back to it, or the bath would slop over.
const body_columns = 2
const body_freedom: Freedom = 0.93

// The bather pushes along this line of cells.
const push_column = 11
const push_millimeters: F32 = 14.0

pub type Water {
  pub readonly heights: List<F32>,
  east_flows: List<F32>,
  south_flows: List<F32>,
  pub readonly freedoms: List<Freedom>,
  pub readonly ground: Grid<Ground>,
}
  claim @heights.size == cell_count and @freedoms.size == cell_count
  claim @east_flows.size == cell_count and @south_flows.size == cell_count
  claim every cell in 0..cell_count {
    if is_solid(@ground, cell) { @freedoms[cell] == 0.0 }
  }

// The basin's water is flat, and none is flowing in it or across its edge.
pub spec fn Water.is_still_in(self, basin: Grid<Bool>) -> Bool {
  every cell in cells_across..cell_count {
    if is_inside(basin, cell) {
      @heights[cell] == 0.0
        and @east_flows[cell] == 0.0
        and @east_flows[cell - 1] == 0.0
        and @south_flows[cell] == 0.0
        and @south_flows[cell - cells_across] == 0.0
    }
  }
}

// Waves never pass through quay: a sealed basin that was still is still, whatever is outside it.
pub spec fn lets_nothing_in(before: Water, after: Water) -> Bool {
  identical(after.ground, before.ground) and every basin: Grid<Bool> {
    if is_sealed(basin, before.ground) and before.is_still_in(basin) { after.is_still_in(basin) }
  }
}

// A wall that's built in rolling water has waves on both sides, so no basin is still. Even then,
// nothing flows across any side of a solid cell.
spec fn Water.has_dry_sides(self, cells: Int) -> Bool {
  every cell in 0..cells {
    (if is_solid(@ground, cell) or is_solid(@ground, cell + 1) { @east_flows[cell] == 0.0 })
      and if is_solid(@ground, cell) or is_solid(@ground, cell + cells_across) {
        @south_flows[cell] == 0.0
      }
  }
}

// Still water.
pub fn Water.new(ground: Grid<Ground>) -> Water {
  Water {
    heights: List.filled(cell_count, F32(0.0)),
    east_flows: List.filled(cell_count, F32(0.0)),
    south_flows: List.filled(cell_count, F32(0.0)),
    freedoms: List.filled_by(cell_count, cell => freedom_at(ground, cell)),
    ground,
  }
}

// Changes what's in the bath, and leaves the waves rolling.
pub fn Water.reshape(edit self, ground: Grid<Ground>) {
  @ground = ground
  @freedoms = List.filled_by(cell_count, cell => freedom_at(ground, cell))
}

// How fast the water is leaving a cell, to the east and to the south.
pub fn Water.flow_at(self, cell: Int) -> (F32, F32) { (@east_flows[cell], @south_flows[cell]) }

fn freedom_at(ground: Grid<Ground>, cell: Int) -> Freedom {
  tile = tile_of(cell) else return 0.0
  freedom = freedom_on(ground.at(tile))
  if tile.x < body_columns { min(freedom, body_freedom) } else { freedom }
}

pub fn Water.step(edit self, rhythm: Rhythm, tick: Int) {
  claim lets_nothing_in(old self, self)
  claim @has_dry_sides(cell_count - cells_across)

  @push(rhythm.stroke(tick) * push_millimeters)
  @speed_up_flows()
  @follow_flows()
}

fn Water.push(edit self, lift: F32) {
  claim lets_nothing_in(old self, self)

  for y in 0..grid.rows * cells_per_tile { @heights[cell_at(push_column, y)] += lift }
}

fn Water.speed_up_flows(edit self) {
  claim lets_nothing_in(old self, self)
  claim @has_dry_sides(cell_count - cells_across)

  for cell in 0..cell_count - cells_across {
    // A sealed basin stays still after each side, and not just at the end.
    invariant lets_nothing_in(old self, self)
    invariant @has_dry_sides(cell)

    // Each of these two sides is within a basin, outside it, or has quay on one hand.
    prove every basin: Grid<Bool> {
      if is_sealed(basin, @ground) {
        is_tight(basin, @ground, cell, cell + 1)
          and is_tight(basin, @ground, cell, cell + cells_across)
      }
    } by {
      // That follows from its being sealed tile by tile.
      has_no_leak(basin, @ground, cell)
    }

    @east_flows[cell] = @next_flow(@east_flows[cell], cell, cell + 1)
    @south_flows[cell] = @next_flow(@south_flows[cell], cell, cell + cells_across)
  }
}

// A side is only as free as the stiffer of its two cells, so nothing flows in or out of quay.
fn Water.next_flow(self, flow: F32, from: Int, to: Int) -> F32 {
  claim if @freedoms[from] == 0.0 or @freedoms[to] == 0.0 { result == 0.0 }
  claim if flow == 0.0 and @heights[from] == 0.0 and @heights[to] == 0.0 { result == 0.0 }

  damped(flow + (@heights[from] - @heights[to]) * gravity, min(@freedoms[from], @freedoms[to]))
}

// A sponge damps heights as much as flows. That lets a wave run into it with hardly an echo.
fn Water.follow_flows(edit self) {
  claim lets_nothing_in(old self, self)

  for cell in cells_across..cell_count {
    // Nothing flows at a still cell, so its height stays 0.
    invariant lets_nothing_in(old self, self)

    inflow = @east_flows[cell - 1] + @south_flows[cell - cells_across]
    outflow = @east_flows[cell] + @south_flows[cell]
    @heights[cell] = damped(@heights[cell] + inflow - outflow, @freedoms[cell])
  }
}

fn damped(amount: F32, freedom: Freedom) -> F32 {
  claim if amount == 0.0 or freedom == 0.0 { result == 0.0 }

  if freedom > 0.0 { amount * freedom } else { 0.0 }
}
