// Which boat gets which berth.
import ./channels { Beam, Chart, extends_route, fits, has_route, open_water }
import ./grid { Area, Grid, Tile, all_tiles, columns, first_open_column, rows }
import ./harbor { Ground }

// `waves` is the highest that the survey found anywhere in the berth.
pub data Berth { area: Area, waves: Int }

pub fn Berth.measure(area: Area, waves: Grid<Int>) -> Berth {
  claim result.area == area and result.is_measured_on(waves)

  roughest = all_tiles().filter(tile => area.has(tile)).max_by(tile => waves.at(tile))
  Berth { area, waves: if roughest is some(tile) { waves.at(tile) } else { 0 } }
}

// A berth is as rough as its roughest tile. Only an area outside the bath has no tiles.
pub spec fn Berth.is_measured_on(self, waves: Grid<Int>) -> Bool {
  (every tile: Tile {
    if @area.has(tile) { waves.at(tile) <= @waves }
  })
    and if any tile: Tile { @area.has(tile) } {
      any tile: Tile { @area.has(tile) and waves.at(tile) == @waves }
    } else {
      @waves == 0
    }
}

// Whether a boat fits in the berth, and has a wide enough channel between there and the open water.
pub spec fn has_way_in(ground: Grid<Ground>, beam: Beam, area: Area) -> Bool {
  any spot: Tile {
    spot.x == area.x
      and spot.y == area.y
      and area.contains(spot.square(beam))
      and has_route(ground, beam, spot, open_water)
  }
}

// A berth is all water, so a boat that can get to any part of it can get to its top left.
pub proof fn any_part_will_do(ground: Grid<Ground>, beam: Beam, area: Area, spot: Tile) {
  require area.x >= first_open_column, area.y >= 0
  require every tile: Tile {
    if area.has(tile) { ground.at(tile) == :water }
  }

  require area.contains(spot.square(beam)), has_route(ground, beam, spot, open_water)
  decreases spot.x + spot.y
  claim has_way_in(ground, beam, area)

  if spot.x > area.x or spot.y > area.y {
    nearer = if spot.x > area.x {
      Tile { ..spot, x: spot.x - 1 }
    } else {
      Tile { ..spot, y: spot.y - 1 }
    }

    extends_route(ground, beam, nearer, spot, open_water)
    any_part_will_do(ground, beam, area, nearer)
  }
}

fn can_enter(chart: Chart, area: Area) -> Bool {
  proved require chart.goal == open_water
  claim result == has_way_in(chart.ground, chart.beam, area)

  corner = Tile.at(area.x, area.y) else return false
  chart.beam <= min(area.width, area.height) and chart.reaches(corner)
}

// A choice is a position in `berths`, and `taken` has the choices of the boats that came earlier.
// A tie goes to the berth that's listed first. A boat goes without only if it can enter no free
// one.
pub spec fn is_calmest_choice(
  ground: Grid<Ground>,
  beam: Beam,
  berths: [Berth],
  taken: [Int?],
  choice: Int?,
) -> Bool {
  match choice {
    some(chosen) => 0 <= chosen < berths.size
      and is_open(ground, beam, berths, taken, chosen)
      and every other in 0..berths.size {
        if is_open(ground, beam, berths, taken, other) {
          (berths[chosen].waves, chosen) <= (berths[other].waves, other)
        }
      }
    none => every other in 0..berths.size { not is_open(ground, beam, berths, taken, other) }
  }
}

spec fn is_open(
  ground: Grid<Ground>,
  beam: Beam,
  berths: [Berth],
  taken: [Int?],
  berth: Int,
) -> Bool {
  not taken.has(berth) and has_way_in(ground, beam, berths[berth].area)
}

// The boats choose in turn. Returns each one's berth, as a position in `berths`.
pub fn moor(ground: Grid<Ground>, berths: [Berth], beams: [Beam]) -> List<Int?> {
  claim result.size == beams.size
  claim every boat in 0..beams.size {
    is_calmest_choice(ground, beams[boat], berths, result[..boat], result[boat])
  }

  // Each berth holds one boat.
  claim every boat in 0..result.size {
    every earlier in 0..boat { result[boat] is none or result[boat] != result[earlier] }
  }

  var choices = List<Int?>()
  for beam in beams {
    choices.push(choose(Chart(ground, beam, open_water), berths, choices))
  }

  choices
}

fn choose(chart: Chart, berths: [Berth], taken: [Int?]) -> Int? {
  proved require chart.goal == open_water
  claim is_calmest_choice(chart.ground, chart.beam, berths, taken, result)

  var calmest: Int? = none
  for i, berth in berths {
    if taken.has(i) or not can_enter(chart, berth.area) { continue }
    if calmest is some(best) and berths[best].waves <= berth.waves { continue }
    calmest = i
  }

  calmest
}
