// Where a boat can go. It needs a square of water as wide as its beam, so that it has room to turn,
// and its spot is the tile at that square's top left.
import ./grid { Direction, Grid, Tile, columns, first_open_column, rows }
import ./harbor { Ground }

pub type Beam = Int where 1 <= it <= 3

// Nothing can be built here, so every boat fits.
pub const open_water = Tile { x: first_open_column, y: 0 }

pub fn fits(ground: Grid<Ground>, beam: Beam, spot: Tile) -> Bool {
  claim result
    == (first_open_column <= spot.x <= columns - beam
      and spot.y <= rows - beam
      and every tile: Tile {
        if spot.square(beam).has(tile) { ground.at(tile) == :water }
      })

  if spot.x < first_open_column or spot.x + beam > columns or spot.y + beam > rows { return false }
  for y in spot.y..spot.y + beam {
    for x in spot.x..spot.x + beam {
      if ground.at(Tile { x, y }) != :water { return false }
    }
  }

  true
}

// A route moves one tile at a time, never diagonally, and the boat fits at every spot on it.
pub spec fn is_route(
  ground: Grid<Ground>,
  beam: Beam,
  route: [Tile],
  from: Tile,
  to: Tile,
) -> Bool {
  route.first() == from
    and route.last() == to
    and (every i in 0..route.size { fits(ground, beam, route[i]) })
    and every i in 1..route.size { route[i - 1].steps_to(route[i]) == 1 }
}

pub spec data Route { spots: [Tile] }

pub spec fn has_route(ground: Grid<Ground>, beam: Beam, from: Tile, to: Tile) -> Bool {
  opaque

  claim if result { fits(ground, beam, from) }

  any route: Route { is_route(ground, beam, route.spots, from, to) }
}

// How many steps a boat needs to get to one goal from each spot, or none where it can't.
pub type Chart {
  pub readonly ground: Grid<Ground>,
  pub readonly beam: Beam,
  pub readonly goal: Tile,
  steps: Grid<Size?>,
}
  claim every spot: Tile { leads_on(@ground, @beam, @goal, @steps, spot) }
  claim every spot: Tile { is_explored(@ground, @beam, @steps, spot) }
  claim if fits(@ground, @beam, @goal) { @steps.at(@goal) is not none }

// A spot that's on the chart is the goal, or is beside one that's a step closer.
spec fn leads_on(
  ground: Grid<Ground>,
  beam: Beam,
  goal: Tile,
  steps: Grid<Size?>,
  spot: Tile,
) -> Bool {
  if steps.at(spot) is some(count) {
    fits(ground, beam, spot)
      and (spot == goal or any next: Tile {
        spot.steps_to(next) == 1 and steps.at(next) is some(fewer) and fewer < count
      })
  }
}

// If a spot is on the chart, so is each one beside it where the boat fits.
spec fn is_explored(ground: Grid<Ground>, beam: Beam, steps: Grid<Size?>, spot: Tile) -> Bool {
  steps.at(spot) is none or every next: Tile {
    if spot.steps_to(next) == 1 and fits(ground, beam, next) { steps.at(next) is not none }
  }
}

// Searches outward from the goal, nearest spots first.
pub fn Chart.new(ground: Grid<Ground>, beam: Beam, goal: Tile) -> Chart {
  claim identical(result.ground, ground) and result.beam == beam and result.goal == goal

  var steps = Grid<Size?>.filled(none), queue = List<Tile>()
  if not fits(ground, beam, goal) { return Chart { ground, beam, goal, steps } }
  steps.set(goal, 0)
  queue.push(goal)
  while not queue.is_empty() {
    // Every spot on the chart leads to the goal, and only those in the queue are left to explore.
    invariant every tile: Tile { leads_on(ground, beam, goal, steps, tile) }
    invariant every tile: Tile { queue.has(tile) or is_explored(ground, beam, steps, tile) }

    spot = queue.remove(0)
    fresh = spot.neighbors().filter(next => steps.at(next) is none and fits(ground, beam, next))
    mark(edit steps, fresh, (steps.at(spot) else panic("a queued spot is on the chart")) + 1)
    queue.append(fresh)
  }

  Chart { ground, beam, goal, steps }
}

fn mark(edit steps: Grid<Size?>, spots: [Tile], count: Size) {
  claim every tile: Tile {
    steps.at(tile) == if spots.has(tile) { some(count) } else { old steps.at(tile) }
  }

  for spot in spots { steps.set(spot, count) }
}

pub fn Chart.reaches(self, spot: Tile) -> Bool {
  claim result == has_route(@ground, @beam, spot, @goal) by { is_exact(self, spot) }

  @steps.at(spot) is not none
}

// A shortest route to the goal.
pub fn Chart.route_from(self, start: Tile) -> List<Tile>? {
  claim (result is not none) == @reaches(start)
  claim if result is some(route) { is_route(@ground, @beam, route, start, @goal) }

  var route: List<Tile> = [start], here = start, count = try @steps.at(start)
  while here != @goal {
    invariant is_route(@ground, @beam, route, start, here) and @steps.at(here) == count

    here = here.neighbors().first_where(next => @steps.at(next) is some(fewer) and fewer < count)
      else panic("every spot on a chart leads on")
    count = try @steps.at(here)
    route.push(here)
  }

  route
}

// A chart misses no spot that has a route.
pub proof fn finds_every_route(chart: Chart, route: [Tile], start: Tile) {
  require is_route(chart.ground, chart.beam, route, start, chart.goal)
  claim chart.steps.at(start) is not none

  if route.size > 1 { finds_every_route(chart, route[1..], route[1]) }
}

// The route that a chart gives, by following its counts down.
spec fn way_down(chart: Chart, spot: Tile) -> [Tile] {
  decreases chart.steps.at(spot) else 0
  claim if chart.steps.at(spot) is not none {
    is_route(chart.ground, chart.beam, result, spot, chart.goal)
  }

  count = chart.steps.at(spot) else return []
  if spot == chart.goal { return [spot] }
  next = spot.neighbors().first_where(next => chart.steps.at(next) is some(fewer) and fewer < count)
    else return []
  [spot] + way_down(chart, next)
}

proof fn is_exact(chart: Chart, spot: Tile) {
  claim (chart.steps.at(spot) is not none) == has_route(chart.ground, chart.beam, spot, chart.goal)

  found = Route { spots: way_down(chart, spot) }
  prove if chart.steps.at(spot) is not none {
    is_route(chart.ground, chart.beam, found.spots, spot, chart.goal)
  }

  prove every route: Route {
    if is_route(chart.ground, chart.beam, route.spots, spot, chart.goal) {
      chart.steps.at(spot) is not none
    }
  } by {
    finds_every_route(chart, route.spots, spot)
  }
}

pub proof fn extends_route(ground: Grid<Ground>, beam: Beam, from: Tile, next: Tile, to: Tile) {
  require fits(ground, beam, from), from.steps_to(next) == 1, has_route(ground, beam, next, to)
  claim has_route(ground, beam, from, to)

  prove every route: Route {
    if is_route(ground, beam, route.spots, next, to) { has_route(ground, beam, from, to) }
  } by {
    longer = Route { spots: [from] + route.spots }
    prove is_route(ground, beam, longer.spots, from, to)
  }
}
