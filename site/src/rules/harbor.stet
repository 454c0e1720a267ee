// A harbor is the pieces that are in the bath, and the rules for adding and removing them.
import ./grid { Area, Grid, Tile, columns, first_harbor_column, rows }
import ./pieces { Kind, Piece }

const building_area = Area {
  x: first_harbor_column,
  y: 0,
  width: columns - first_harbor_column,
  height: rows,
}

// How many of each piece the player is given.
pub data ToyBox {
  quays: Size = 0,
  sponges: Size = 0,
  dinghy_jetties: Size = 0,
  tug_jetties: Size = 0,
  ferry_jetties: Size = 0,
}

pub fn ToyBox.of(count: fn(Kind) -> Size) -> ToyBox {
  ToyBox {
    quays: count(:quay),
    sponges: count(:sponge),
    dinghy_jetties: count(:dinghy_jetty),
    tug_jetties: count(:tug_jetty),
    ferry_jetties: count(:ferry_jetty),
  }
}

pub fn ToyBox.count(self, kind: Kind) -> Size {
  match kind {
    :quay => @quays
    :sponge => @sponges
    :dinghy_jetty => @dinghy_jetties
    :tug_jetty => @tug_jetties
    :ferry_jetty => @ferry_jetties
  }
}

pub type Refusal = too_near_bather | over_the_side | no_room | none_left | stuck_down

// What's on a tile, as the waves and the boats find it.
pub type Ground = water | quay | sponge | deck

// The fixtures came with the bath and stay put. The player has placed the rest.
pub type Harbor {
  pub readonly fixtures: List<Piece> = [],
  pub readonly placed: List<Piece> = [],
  pub readonly toy_box: ToyBox,
}
  claim is_sound(@fixtures) and is_sound(@placed)
  claim every fixture in @fixtures {
    every piece in @placed { are_apart(fixture, piece) }
  }
  claim every kind: Kind {
    @placed.count(piece => piece.kind == kind) <= @toy_box.count(kind)
  }

// Every piece is in the building area, and none is on another piece or in its berth.
spec fn is_sound(pieces: [Piece]) -> Bool {
  every i in 0..pieces.size {
    building_area.contains(pieces[i].footprint())
      and every j in 0..i { are_apart(pieces[j], pieces[i]) }
  }
}

fn are_apart(a: Piece, b: Piece) -> Bool { not a.footprint().overlaps(b.footprint()) }

// A fixture that there's no room for is left out.
pub fn Harbor.new(wanted: [Piece], toy_box: ToyBox) -> Harbor {
  claim result.placed.is_empty() and result.toy_box == toy_box
  claim if is_sound(wanted) { result.fixtures == wanted }

  var fixtures = List<Piece>()
  for piece in wanted {
    if building_area.contains(piece.footprint())
        and fixtures.all(other => are_apart(other, piece)) {
      fixtures.push(piece)
    }
  }

  Harbor { fixtures, toy_box }
}

pub fn Harbor.pieces(self) -> List<Piece> { @fixtures + @placed }

// These are in the order that their jetties took their places, which is what settles a tie.
pub fn Harbor.berths(self) -> List<Area> {
  claim result == (@fixtures + @placed).filter_map(piece => piece.berth())

  // Each is a square of water that shares none with another.
  claim are_separate(result)
  claim every berth in result {
    1 <= berth.width == berth.height and building_area.contains(berth)
  }

  claim every berth in result {
    every tile: Tile {
      if berth.has(tile) { @ground_at(tile) == :water }
    }
  }

  pieces = @pieces()
  prove is_sound(pieces)
  proof have_separate_berths(pieces)
  prove every piece in pieces {
    every tile: Tile {
      if piece.berth() is some(berth) and berth.has(tile) { @ground_at(tile) == :water }
    }
  } by {
    berth_is_water(self, piece, tile)
  }

  pieces.filter_map(piece => piece.berth())
}

pub spec fn are_separate(areas: [Area]) -> Bool {
  every later in 0..areas.size {
    every earlier in 0..later { not areas[earlier].overlaps(areas[later]) }
  }
}

proof fn have_separate_berths(pieces: [Piece]) {
  require is_sound(pieces)
  claim are_separate(pieces.filter_map(piece => piece.berth()))

  if pieces.size > 0 {
    (before, last) = (pieces[..pieces.size - 1], pieces[pieces.size - 1])
    have_separate_berths(before)
    prove every piece in before { are_apart(piece, last) }
  }
}

proof fn berth_is_water(harbor: Harbor, jetty: Piece, tile: Tile) {
  require harbor.pieces().has(jetty), jetty.berth() is some(berth) and berth.has(tile)
  claim harbor.ground_at(tile) == :water
}

pub fn Harbor.left(self, kind: Kind) -> Int {
  @toy_box.count(kind) - @placed.count(piece => piece.kind == kind)
}

// The piece that stands on a tile, or has its berth there.
pub fn Harbor.piece_at(self, tile: Tile) -> Piece? {
  if @fixtures.first_where(piece => piece.footprint().has(tile)) is some(fixture) { return fixture }
  @placed.first_where(piece => piece.footprint().has(tile))
}

pub spec fn Harbor.has_room_for(self, piece: Piece) -> Bool {
  building_area.contains(piece.footprint()) and every other in @pieces() { are_apart(other, piece) }
}

// Why a piece can't be placed, or none if it can.
pub fn Harbor.refusal(self, piece: Piece) -> Refusal? {
  claim (result is none) == (@has_room_for(piece) and @left(piece.kind) > 0)
  claim (result == :none_left) == (@has_room_for(piece) and @left(piece.kind) == 0)

  if piece.footprint().x < first_harbor_column { return :too_near_bather }
  if not building_area.contains(piece.footprint()) { return :over_the_side }
  if not @fixtures.all(other => are_apart(other, piece)) { return :no_room }
  if not @placed.all(other => are_apart(other, piece)) { return :no_room }
  if @left(piece.kind) == 0 { return :none_left }
  none
}

pub fn Harbor.place(edit self, piece: Piece) -> Refusal? {
  claim result == old @refusal(piece)
  claim if result is none { @placed == old @placed + [piece] } else { @placed == old @placed }
  claim @fixtures == old @fixtures and @toy_box == old @toy_box

  refusal = @refusal(piece)
  if refusal is none { @placed.push(piece) }
  refusal
}

// The harbor with these pieces placed in turn, apart from any that are refused.
pub fn Harbor.with_pieces(self, pieces: [Piece]) -> Harbor {
  claim result.fixtures == @fixtures and result.toy_box == @toy_box
  claim result.placed.size <= @placed.size + pieces.size

  // If some harbor has just these pieces, then none is refused.
  claim every built: Harbor {
    if @is_bare_form_of(built) and pieces == built.placed { result == built }
  }

  var harbor = self
  for done, piece in pieces {
    invariant every built: Harbor {
      if @is_bare_form_of(built) and pieces == built.placed { harbor.placed == pieces[..done] }
    }

    prove every built: Harbor {
      if @is_bare_form_of(built) and pieces == built.placed { harbor.refusal(piece) is none }
    } by {
      takes_next_piece(harbor, built)
    }

    _ = harbor.place(piece)
  }

  harbor
}

pub spec fn Harbor.is_bare_form_of(self, built: Harbor) -> Bool {
  @placed.is_empty() and @fixtures == built.fixtures and @toy_box == built.toy_box
}

// A harbor can be built again, piece by piece, with none refused.
proof fn takes_next_piece(part: Harbor, whole: Harbor) {
  require part.fixtures == whole.fixtures, part.toy_box == whole.toy_box
  require part.placed.size < whole.placed.size, part.placed == whole.placed[..part.placed.size]
  claim part.refusal(whole.placed[part.placed.size]) is none
}

// Takes out the player's piece at a tile, if there is one. The others keep their order.
pub fn Harbor.lift(edit self, tile: Tile) -> Piece? {
  claim @fixtures == old @fixtures and @toy_box == old @toy_box
  claim @placed == (old @placed).filter(piece => not piece.footprint().has(tile))
  claim every piece in @placed { not piece.footprint().has(tile) }
  claim @placed.size == old @placed.size - if result is none { 0 } else { 1 }

  @placed.remove(try @placed.find_where(piece => piece.footprint().has(tile)))
}

pub fn Harbor.ground(self) -> Grid<Ground> {
  claim every tile: Tile { result.at(tile) == @ground_at(tile) }

  Grid.of(tile => @ground_at(tile))
}

pub fn Harbor.ground_at(self, tile: Tile) -> Ground {
  // A tile is quay or sponge just where there's such a piece, and water just where none stands.
  claim (result == :quay) == @pieces().any(piece => piece.kind == :quay and piece.tile == tile)
  claim (result == :sponge) == @pieces().any(piece => piece.kind == :sponge and piece.tile == tile)
  claim (result == :water) == @pieces().all(piece => not piece.body().has(tile))

  piece = @piece_at(tile) else return :water
  match piece.kind {
    :quay => :quay
    :sponge => :sponge
    else => if piece.body().has(tile) { :deck } else { :water }
  }
}
