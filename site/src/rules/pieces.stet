// The toys that a harbor is built from, and the room that each one takes.
import json { Json }
import ./grid { Area, Direction, Point, Tile }

pub table Kind | label: Str     | length: Int | is_jetty: Bool {
  quay         | "Quay"         | 1           | false
  sponge       | "Sponge"       | 1           | false
  dinghy_jetty | "Dinghy jetty" | 1           | true
  tug_jetty    | "Tug jetty"    | 2           | true
  ferry_jetty  | "Ferry jetty"  | 3           | true
}

pub Kind is Json

// A jetty has a square berth on the side that it faces. Other pieces look alike from every side.
pub data Piece { kind: Kind, tile: Tile, facing: Direction = :west }
pub Piece is Json

// The tiles that the piece itself stands on.
pub fn Piece.body(self) -> Area { @strip(0, 1) }

// The water that a jetty keeps for its boat.
pub fn Piece.berth(self) -> Area? {
  claim (result is not none) == @kind.is_jetty
  claim if result is some(berth) {
    berth.width == berth.height == @kind.length and @footprint().contains(berth)
  }

  if @kind.is_jetty { @strip(1, @kind.length) } else { none }
}

// The body and the berth together.
pub fn Piece.footprint(self) -> Area {
  @strip(0, if @kind.is_jetty { @kind.length + 1 } else { 1 })
}

// An area as long as the piece, which begins `gap` tiles in front of it and is `depth` tiles deep.
fn Piece.strip(self, gap: Int, depth: Int) -> Area {
  length = @kind.length
  (left, top) = (@tile.x - (length - 1) / 2, @tile.y - (length - 1) / 2)
  match @facing {
    :west => Area { x: @tile.x + 1 - gap - depth, y: top, width: depth, height: length }
    :east => Area { x: @tile.x + gap, y: top, width: depth, height: length }
    :north => Area { x: left, y: @tile.y + 1 - gap - depth, width: length, height: depth }
    :south => Area { x: left, y: @tile.y + gap, width: length, height: depth }
  }
}

// A line of quay blocks or sponges, from one (x, y) to another.
pub fn line_of(kind: Kind, from: (Int, Int), to: (Int, Int)) -> List<Piece> {
  grid.line_between(Point { x: from.0, y: from.1 }, Point { x: to.0, y: to.1 })
    .map(tile => Piece { kind, tile })
}

pub fn one(kind: Kind, x: Int, y: Int, facing: Direction = :west) -> Piece {
  Piece { kind, tile: Tile { x, y }, facing }
}
