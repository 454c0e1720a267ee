// Shallow water. Each cell has a height, and water flows across its sides from high to low. That's
// all it takes for waves to reflect, spread through gaps and pile up.
//
// Heights are in millimeters.
import ./cells { cell_at, cell_count, cells_across, cells_per_tile, tile_of }
import ./grid { Grid, Tile }
import ./harbor { Ground }
import ./rhythm { Rhythm }

// Each tick, a flow grows by this part of the drop between its two cells. It sets the waves' speed,
// at about five tiles a second.
const gravity: F32 = 0.125

// The part of its motion that water keeps from one tick to the next.
table freedom_on(ground: Ground) -> F32 {
  :water  => 0.9985
  :deck   => 0.996
  :sponge => 0.9
  :quay   => 0.0
}

// The bather's body soaks up the waves that come back to it, or the bath would slop over.
const body_columns = 2
const body_freedom: F32 = 0.93

// The bather pushes along this line of cells.
const push_column = 11
const push_millimeters: F32 = 14.0

pub type Water {
  pub readonly heights: List<F32>,
  east_flows: List<F32>,
  south_flows: List<F32>,
  pub readonly freedoms: List<F32>,
}
  claim @heights.size == cell_count and @freedoms.size == cell_count
  claim @east_flows.size == cell_count and @south_flows.size == cell_count

// Still water.
pub fn Water.new(ground: Grid<Ground>) -> Water {
  Water {
    heights: List.filled(cell_count, F32(0.0)),
    east_flows: List.filled(cell_count, F32(0.0)),
    south_flows: List.filled(cell_count, F32(0.0)),
    freedoms: List.filled_by(cell_count, cell => freedom_at(ground, cell)),
  }
}

// Changes what's in the bath, and leaves the waves rolling.
pub fn Water.reshape(edit self, ground: Grid<Ground>) {
  @freedoms = List.filled_by(cell_count, cell => freedom_at(ground, cell))
}

fn freedom_at(ground: Grid<Ground>, cell: Int) -> F32 {
  tile = tile_of(cell) else return 0.0
  freedom = freedom_on(ground.at(tile))
  if tile.x < body_columns { min(freedom, body_freedom) } else { freedom }
}

pub fn Water.step(edit self, rhythm: Rhythm, tick: Int) {
  @push(rhythm.stroke(tick) * push_millimeters)
  @speed_up_flows()
  @follow_flows()
}

fn Water.push(edit self, lift: F32) {
  for y in 0..grid.rows * cells_per_tile { @heights[cell_at(push_column, y)] += lift }
}

fn Water.speed_up_flows(edit self) {
  for cell in 0..cell_count - cells_across {
    @east_flows[cell] = @next_flow(@east_flows[cell], cell, cell + 1)
    @south_flows[cell] = @next_flow(@south_flows[cell], cell, cell + cells_across)
  }
}

// A side is only as free as the stiffer of its two cells, so nothing flows in or out of quay.
fn Water.next_flow(self, flow: F32, from: Int, to: Int) -> F32 {
  damped(flow + (@heights[from] - @heights[to]) * gravity, min(@freedoms[from], @freedoms[to]))
}

// A sponge damps heights as much as flows. That lets a wave run into it with hardly an echo.
fn Water.follow_flows(edit self) {
  for cell in cells_across..cell_count {
    inflow = @east_flows[cell - 1] + @south_flows[cell - cells_across]
    outflow = @east_flows[cell] + @south_flows[cell]
    @heights[cell] = damped(@heights[cell] + inflow - outflow, @freedoms[cell])
  }
}

fn damped(amount: F32, freedom: F32) -> F32 {
  if freedom > 0.0 { amount * freedom } else { 0.0 }
}
