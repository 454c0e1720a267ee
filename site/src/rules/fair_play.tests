// Compares verdicts with a slow model that's written from README.md. The claims share a piece's
// shape and a toy's width with the code, and the model shares neither.
import random
import ./grid { Direction }
import ./guests { Guest, Toy, duchess, kai, luna, minnow, pip, tuck }
import ./harbor { Harbor, ToyBox }
import ./pieces { Kind, Piece, line_of }
import ./verdict { settle }

fn tiles_in(area: Area) -> List<(Int, Int)> {
  List.filled_by(area.width * area.height, i => (area.x + i % area.width, area.y + i / area.width))
}

table size_of(kind: Kind) -> Int {
  :tug_jetty   => 2
  :ferry_jetty => 3
  else         => 1
}

table width_of(toy: Toy) -> Int {
  :tug   => 2
  :ferry => 3
  else   => 1
}

// What a piece stands on, and the square in front of that.
fn plan_of(piece: Piece) -> (Area, Area) {
  size = size_of(piece.kind)
  (x, y) = (piece.tile.x, piece.tile.y)
  (left, top) = if size == 3 { (x - 1, y - 1) } else { (x, y) }
  upright = Area { x, y: top, width: 1, height: size }
  level = Area { x: left, y, width: size, height: 1 }
  square = Area { x: left, y: top, width: size, height: size }
  match piece.facing {
    :west => (upright, Area { ..square, x: x - size })
    :east => (upright, Area { ..square, x: x + 1 })
    :north => (level, Area { ..square, y: y - size })
    :south => (level, Area { ..square, y: y + 1 })
  }
}

// The top left of every square of this width that can be slid in from the open water.
fn spots_in_reach(pieces: [Piece], width: Int) -> Set<(Int, Int)> {
  blocked = Set.of(pieces.flat_map(piece => tiles_in(plan_of(piece).0)))
  var reached = Set<(Int, Int)>(), to_try: List<(Int, Int)> = [(4, 5)]
  while to_try.pop() is some((x, y)) {
    if reached.has((x, y)) or x < 4 or y < 0 or x + width > 24 or y + width > 12 { continue }
    if tiles_in(Area { x, y, width, height: width }).any(tile => blocked.has(tile)) { continue }
    reached.add((x, y))
    to_try.extend([(x - 1, y), (x + 1, y), (x, y - 1), (x, y + 1)])
  }

  reached
}

fn roughness(area: Area, waves: Grid<Int>) -> Int {
  tiles_in(area).map(((x, y)) => waves.at(Tile { x, y })).max() else panic("an empty area")
}

fn model_stays(pieces: [Piece], waves: Grid<Int>, guests: [Guest]) -> List<Stay> {
  berths = pieces.filter(piece => piece.kind is not :quay | :sponge).map(piece => plan_of(piece).1)
  var stays = List<Stay>(), free = berths.sorted_by(berth => roughness(berth, waves))
  for guest in guests.filter(guest => guest.toy != :surfer) {
    width = width_of(guest.toy)
    reached = spots_in_reach(pieces, width)

    // It's enough to get wholly inside the berth, at any spot.
    found = free.find_where(
      berth => berth.width >= width
        and tiles_in(Area {
          ..berth,
          width: berth.width - width + 1,
          height: berth.width - width + 1,
        }).any(spot => reached.has(spot))
    )

    outcome: Outcome = if found is some(i) {
      berth = free.remove(i)
      :settled(berth, roughness(berth, waves))
    } else if free.any(berth => berth.width >= width) {
      :no_channel
    } else if berths.any(berth => berth.width >= width) {
      :all_taken
    } else {
      :nothing_fits
    }

    stays.push(Stay { guest, outcome })
  }

  (reached, moorings) = (spots_in_reach(pieces, 1), berths.flat_map(tiles_in))
  surf = tiles_in(Area { x: 7, y: 0, width: 17, height: 12 })
    .filter(tile => reached.has(tile) and not moorings.has(tile))
  var clear = surf.sorted_by(((x, y)) => -waves.at(Tile { x, y }))
  for guest in guests.filter(guest => guest.toy == :surfer) {
    outcome: Outcome = if copy clear.first() is some((x, y)) {
      clear.retain(other => (other.0 - x).abs() + (other.1 - y).abs() > 2)
      :settled(Area { x, y, width: 1, height: 1 }, waves.at(Tile { x, y }))
    } else if surf.is_empty() {
      :no_channel
    } else {
      :all_taken
    }

    stays.push(Stay { guest, outcome })
  }

  stays
}

// Jetties among walls, some of which run the whole way across but for a gap.
pub fn random_harbor(seed: u32) -> Harbor {
  var rng = random.new(seed), pieces = List<Piece>()
  for _ in 0..rng.below(20) {
    (kind, facing) = (Kind.all[rng.below(5)], Direction.all[rng.below(4)])
    (x, y) = (7 + rng.below(17), rng.below(12))
    if kind.is_jetty {
      pieces.push(Piece { kind, tile: Tile { x, y }, facing })
    } else if rng.below(3) == 0 {
      gap = rng.below(4)
      pieces += line_of(kind, (x, 0), (x, 11)).filter(block => not y <= block.tile.y < y + gap)
    } else {
      pieces += line_of(
        kind,
        (x, y),
        ((x + rng.below(5)).clamp(7, 23), (y + rng.below(9) - 4).clamp(0, 11)),
      )
    }
  }

  Harbor(pieces, ToyBox {
    quays: 99,
    sponges: 99,
    dinghy_jetties: 9,
    tug_jetties: 9,
    ferry_jetties: 9,
  })
}

test "a verdict is the one that the model gives" (seed: u32) {
  harbor = random_harbor(seed)
  var rng = random.new(Int(seed) + 1)

  // With few heights there are many ties.
  heights = 1 + rng.below(12)
  var waves = Grid.filled(0)
  for tile in grid.all_tiles() { waves.set(tile, rng.below(heights)) }
  var guests: List<Guest> = [duchess, tuck, tuck, pip, minnow, kai, luna, luna]
  rng.shuffle(edit guests)
  expect settle(harbor, waves, guests).stays == model_stays(harbor.pieces(), waves, guests)
}
