// Sails a toy to the place that the verdict gave it, along a channel that's wide enough.
import math { pi, tau }
import ./rules/channels { Chart, is_route }
import ./rules/grid { Area, Grid, Tile, first_open_column, rows }
import ./rules/guests { Stay }
import ./rules/harbor { Ground }
import ./rules/verdict { Verdict }

const tiles_per_second = 6.0
const hop_seconds = 0.9
const hoist_seconds = 0.2

// A hull is this much narrower than its square on each side, which leaves it room to round corners.
const clearance = 0.15

// `spot` is the last one that the toy passed, and `progress` is how far it is toward the next on
// its route. It's drawn at x and y, which trail a little behind so as to round the corners.
// `hoist` is how high it's being held to pass over another toy, from 0 to 1.
pub data Voyage {
  stay: Stay,
  anchorage: Tile,
  spot: Tile,
  route: List<Tile> = [],
  progress: F64 = 0.0,
  x: F64,
  y: F64,
  heading: F64 = 0.0,
  hop_left: F64 = 0.0,
  hoist: F64 = 0.0,
}

// From its spot to the middle of its place, every step has a square of water as wide as the toy.
pub spec fn Voyage.is_on_course(self, ground: Grid<Ground>) -> Bool {
  (beam, place, end) = (@stay.guest.toy.beam, @destination(), @route.last() else @spot)
  is_route(ground, beam, [@spot] + @route, @spot, end)
    and end.x - place.x == end.y - place.y == (place.width - beam) / 2
}

// Lines the toys up across the open water.
pub fn at_anchor(stays: [Stay]) -> List<Voyage> {
  var voyages = List<Voyage>(), row = (rows - stays.sum(stay => Int(stay.guest.toy.beam))) / 2
  for stay in stays {
    beam = stay.guest.toy.beam
    anchorage = Tile { x: first_open_column + (3 - beam) / 2, y: row }
    (x, y) = anchorage.square(beam).middle()
    voyages.push(Voyage { stay, anchorage, spot: anchorage, x, y })
    row += beam
  }

  voyages
}

pub fn steer_all(edit voyages: List<Voyage>, verdict: Verdict) {
  require voyages.size == verdict.stays.size
  claim voyages.size == verdict.stays.size
  claim every i, voyage in voyages {
    voyage.stay == verdict.stays[i] and voyage.is_on_course(verdict.ground)
  }

  for i, edit voyage in voyages { voyage.stay = verdict.stays[i] }

  // Going round a moored boat matters more than keeping out of the rest of anyone's place.
  boats = voyages.filter(voyage => voyage.has_berth()).map(voyage => voyage.mooring())
  places = voyages.map(voyage => voyage.destination())
  in_the_way = boats + places.filter(place => not boats.has(place))
  for edit voyage in voyages {
    others = in_the_way.filter(area => not voyage.destination().contains(area))
    voyage.steer(verdict.ground, others)
  }
}

pub fn advance_all(edit voyages: List<Voyage>, ground: Grid<Ground>, seconds: F64) {
  claim voyages.size == old voyages.size
  claim every i, voyage in voyages {
    voyage.stay == (old voyages)[i].stay
      and if (old voyages)[i].is_on_course(ground) { voyage.is_on_course(ground) }
  }

  for edit voyage in voyages { voyage.advance(ground, seconds) }

  // One that's nearly there counts too, so that there's time to get above it.
  settled = voyages.filter(voyage => voyage.route.size <= 2)
  for edit voyage in voyages {
    others = settled.filter(other => other.anchorage != voyage.anchorage)
    voyage.hoist = voyage.hoist_over(others, seconds)
  }
}

fn Voyage.has_berth(self) -> Bool {
  @stay.guest.toy != :surfer and @stay.outcome is :settled(_, _)
}

pub fn Voyage.destination(self) -> Area {
  if @stay.outcome is :settled(area, _) { area } else { @anchorage.square(@stay.guest.toy.beam) }
}

// A small boat makes for the middle of a large berth, or as near to it as a spot can be.
fn Voyage.goal(self) -> Tile {
  place = @destination()
  spare = (place.width - @stay.guest.toy.beam) / 2
  Tile { x: place.x + spare, y: place.y + spare }
}

// The tiles that the toy lies on in the middle of its place, where it may be astride them.
fn Voyage.mooring(self) -> Area {
  beam = @stay.guest.toy.beam
  @goal().square(beam + (@destination().width - beam) % 2)
}

// Whether a piece touches the hull where it's drawn, which may be a little way from its spot.
fn Voyage.is_aground(self, ground: Grid<Ground>) -> Bool {
  radius = F64(@stay.guest.toy.beam) / 2.0 - clearance
  for row in Int(@y - radius)..=Int(@y + radius) {
    for column in Int(@x - radius)..=Int(@x + radius) {
      tile = Tile.at(column, row) else continue
      (x, y) = (@x.clamp(F64(column), F64(column + 1)), @y.clamp(F64(row), F64(row + 1)))
      if ground.at(tile) != :water and (x - @x).hypot(y - @y) < radius { return true }
    }
  }

  false
}

pub fn Voyage.has_arrived(self) -> Bool { @route.is_empty() and @hop_left == @hoist == 0.0 }

// How high it's being lifted, from 0 to 1.
pub fn Voyage.lift(self) -> F64 { max((@hop_left / hop_seconds * pi).sin(), @hoist) }

// A toy goes up two steps before its course meets another, and comes down once its hull is clear.
// If a change to the harbor leaves no time for that, it's snatched up.
fn Voyage.hoist_over(self, others: [Voyage], seconds: F64) -> F64 {
  beam = @stay.guest.toy.beam
  is_above = others.any(other => {
    (x, y) = other.destination().middle()
    (x - @x).hypot(y - @y) < F64(Int(beam) + other.stay.guest.toy.beam) / 2.0 - 0.1
  })

  ahead = [@spot] + @route[..min(@route.size, 2)]
  is_near = others.any(other => ahead.any(spot => spot.square(beam).overlaps(other.mooring())))
  if not is_above and not is_near { return max(@hoist - seconds / hoist_seconds, 0.0) }
  (@hoist + seconds / hoist_seconds).clamp(if is_above { 0.5 } else { 0.0 }, 1.0)
}

// It goes round each of the others' places that it can. If it has been walled in or built on, it's
// lifted back to its anchorage and sets out again.
fn Voyage.steer(edit self, ground: Grid<Ground>, others: [Area]) {
  claim @stay == old @stay and @is_on_course(ground)

  (beam, goal) = (@stay.guest.toy.beam, @goal())
  chart = Chart(ground, beam, goal)
  if not chart.reaches(@spot) or (@hop_left == 0.0 and @is_aground(ground)) {
    @spot = @anchorage
    @progress = 0.0
    @hop_left = hop_seconds
  }

  var route = chart.route_from(@spot) else panic("a guest was given a place that it can't reach")
  var crowded = ground
  for place in others {
    invariant is_route(ground, beam, route, @spot, goal)
    invariant every tile: Tile { crowded.at(tile) != :water or ground.at(tile) == :water }

    tighter = Grid.of(tile => if place.has(tile) { Ground.deck } else { crowded.at(tile) })
    route = Chart(tighter, beam, goal).route_from(@spot) else continue
    crowded = tighter
  }

  if route.get(1) != @route.first() { @progress = 0.0 }
  @route = route[1..]
}

fn Voyage.advance(edit self, ground: Grid<Ground>, seconds: F64) {
  claim @stay == old @stay
  claim if (old self).is_on_course(ground) { @is_on_course(ground) }

  @hop_left = max(@hop_left - seconds, 0.0)
  if @hop_left == 0.0 { @sail(seconds * tiles_per_second) }
  (x, y) = @lead()
  if (x - @x).abs() + (y - @y).abs() > 0.05 { @turn_to((y - @y).atan2(x - @x), seconds) }
  pull = 1.0 - (-seconds * if @hop_left > 0.0 { 5.0 } else { 12.0 }).exp()
  @x += (x - @x) * pull
  @y += (y - @y) * pull

  // Where cutting a corner would scrape a piece, the toy keeps closer to its route.
  for _ in 0..20 {
    if @hop_left > 0.0 or not @is_aground(ground) { break }
    (@x, @y) = (@x + (x - @x) * 0.2, @y + (y - @y) * 0.2)
  }
}

fn Voyage.sail(edit self, tiles: F64) {
  claim every ground: Grid<Ground> {
    if (old self).is_on_course(ground) { @is_on_course(ground) }
  }

  @progress += tiles
  while @progress >= 1.0 and not @route.is_empty() {
    @spot = @route.remove(0)
    @progress -= 1.0
  }

  if @route.is_empty() { @progress = 0.0 }
}

// The point on the route that the toy is trailing.
fn Voyage.lead(self) -> (F64, F64) {
  next = @route.first() else return @destination().middle()
  (x, y) = @spot.square(@stay.guest.toy.beam).middle()
  (x + F64(next.x - @spot.x) * @progress, y + F64(next.y - @spot.y) * @progress)
}

fn Voyage.turn_to(edit self, bearing: F64, seconds: F64) {
  turn = bearing - @heading
  @heading += (turn - (turn / tau).round() * tau) * min(seconds * 10.0, 1.0)
}
