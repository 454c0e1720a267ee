// The bath is a grid of tiles. The bather sits at its west end, and the taps are at its east end.
import json { Json }

pub const columns = 24
pub const rows = 12
const tile_count = columns * rows

// The bather takes up the columns before this one.
pub const first_open_column = 4

// Nothing is built before this column, which leaves open water for the widest boat to set out from.
pub const first_harbor_column = 7

pub type Column = Int where 0 <= it < columns
pub type Row = Int where 0 <= it < rows

pub table Direction | dx: Int | dy: Int {
  west              | -1      | 0
  north             | 0       | -1
  east              | 1       | 0
  south             | 0       | 1
}

pub Direction is Json

pub fn Direction.turned(self) -> Direction {
  match self {
    :west => :north
    :north => :east
    :east => :south
    :south => :west
  }
}

pub data Tile { x: Column, y: Row }
pub Tile is Json

// Returns none for a place outside the bath.
pub fn Tile.at(x: Int, y: Int) -> Tile? { Tile { x: try Column.of(x), y: try Row.of(y) } }

pub fn Tile.next(self, direction: Direction) -> Tile? {
  Tile.at(@x + direction.dx, @y + direction.dy)
}

pub fn Tile.neighbors(self) -> List<Tile> {
  claim every tile: Tile { result.has(tile) == (@steps_to(tile) == 1) }

  Direction.all.filter_map(direction => @next(direction))
}

// The number of steps to another tile, if none of them is diagonal.
pub fn Tile.steps_to(self, other: Tile) -> Int { (@x - other.x).abs() + (@y - other.y).abs() }

pub fn all_tiles() -> List<Tile> {
  claim every tile: Tile { result.has(tile) }

  tiles = List.filled_by(tile_count, i => Tile { x: i % columns, y: i / columns })
  prove every tile: Tile { tiles[tile.y * columns + tile.x] == tile }
  tiles
}

// A tile is cut into this many parts each way. It's odd, so that one is in the middle.
const parts = 15
type Part = Int where 0 <= it < parts

// A column and a row, which may be outside the bath, and a place in that tile.
pub data Point { x: Int, y: Int, part_x: Part = parts / 2, part_y: Part = parts / 2 }

// The point at a place that's measured in tiles. Returns none if that isn't a number.
pub fn Point.at(x: F64, y: F64) -> Point? {
  (across, down) = (try (x * F64(parts)).floor().to_int(), try (y * F64(parts)).floor().to_int())
  Point {
    x: across.floor_div(parts),
    y: down.floor_div(parts),
    part_x: across.floor_mod(parts),
    part_y: down.floor_mod(parts),
  }
}

pub fn Point.tile(self) -> Tile? { Tile.at(@x, @y) }
pub fn Tile.middle(self) -> Point { Point { x: @x, y: @y } }

// The tiles that a straight line crosses in the bath, with its ends. Each shares a side with the
// last, so that pieces laid along it lock together.
pub fn line_between(from: Point, to: Point) -> List<Tile> {
  across = (to.x - from.x) * parts + to.part_x - from.part_x
  down = (to.y - from.y) * parts + to.part_y - from.part_y

  // How far it is from the start to the next column and the next row, in halves of a part.
  var to_column = 1 + 2 * if across > 0 { parts - 1 - from.part_x } else { from.part_x }
  var to_row = 1 + 2 * if down > 0 { parts - 1 - from.part_y } else { from.part_y }
  var x = from.x, y = from.y, line = List<Tile>()
  loop {
    if Tile.at(x, y) is some(tile) { line.push(tile) }
    if x == to.x and y == to.y { return line }
    if to_column * down.abs() < to_row * across.abs() {
      x += if across > 0 { 1 } else { -1 }
      to_column += 2 * parts
    } else {
      y += if down > 0 { 1 } else { -1 }
      to_row += 2 * parts
    }
  }
}

// A rectangle of tiles, which may stick out of the bath.
pub data Area { x: Int, y: Int, width: Int, height: Int }

// The square that has this tile at its top left.
pub fn Tile.square(self, side: Int) -> Area { Area { x: @x, y: @y, width: side, height: side } }

pub fn Area.middle(self) -> (F64, F64) {
  (F64(@x) + F64(@width) / 2.0, F64(@y) + F64(@height) / 2.0)
}

pub fn Area.has(self, tile: Tile) -> Bool {
  @x <= tile.x < @x + @width and @y <= tile.y < @y + @height
}

pub fn Area.contains(self, inner: Area) -> Bool {
  @x <= inner.x
    and inner.x + inner.width <= @x + @width
    and @y <= inner.y
    and inner.y + inner.height <= @y + @height
}

pub fn Area.overlaps(self, other: Area) -> Bool {
  @x < other.x + other.width
    and other.x < @x + @width
    and @y < other.y + other.height
    and other.y < @y + @height
}

// A value for each tile.
pub data Grid<T> { items: List<T> } where items.size == tile_count

pub fn Grid.filled<T: Copy>(value: T) -> Grid<T> { Grid { items: List.filled(tile_count, value) } }

pub fn Grid.at<T: Copy>(self, tile: Tile) -> T { @items[tile.y * columns + tile.x] }

pub fn Grid.set<T: Copy>(edit self, tile: Tile, take value: T) {
  claim identical(@at(tile), value)
  claim every other: Tile { other == tile or identical(@at(other), old @at(other)) }

  @items[tile.y * columns + tile.x] = value
}

pub fn Grid.of<T>(value_at: pure fn(Tile) -> T) -> Grid<T> {
  Grid { items: List.filled_by(tile_count, i => value_at(Tile { x: i % columns, y: i / columns })) }
}
