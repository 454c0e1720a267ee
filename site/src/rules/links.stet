// Writes a puzzle as the code that goes in its link, and reads it back. People keep links, so what
// a code means must never change. After the prefix, it's these bytes in hex: the rhythm, the size
// of each of the four parts, and then the name, the guests, the fixtures and the answer.
import codec
import ./design { Design }
import ./grid { Direction, Tile, columns, rows }
import ./guests { Guest }
import ./levels { whole_fleet }
import ./pieces { Kind, Piece }
import ./puzzle { Name, Puzzle }
import ./rhythm { Rhythm }

pub const code_prefix = "puzzle-"
const header_size = 5

pub fn code_for(puzzle: Puzzle) -> Text {
  // So two puzzles that differ never share a code.
  claim puzzle_in(result) == puzzle
  claim result.starts_with(code_prefix)

  // A link adds a `#` and the code to the game's address.
  claim if puzzle.design.could_be_made() { 1 + result.size <= 1500 }

  Design { rhythm, guests, fixtures, answer } = puzzle.design
  sizes = [puzzle.name.size, guests.size, fixtures.size, answer.size]
  bytes = concat([
    [u8(Int(rhythm))],
    sizes.map(size => u8(size)),
    puzzle.name,
    guests.map(guest => u8(whole_fleet.find(guest) else panic("a guest isn't one of the fleet"))),
    packed(fixtures),
    packed(answer),
  ])

  code_prefix + codec.hex(bytes)
}

// This doesn't judge the puzzle. A code that's cut short disagrees with its own sizes.
pub fn puzzle_in(code: Str) -> Puzzle? {
  bytes = try codec.from_hex(try code.strip_prefix(code_prefix))
  [rhythm, name_size, guest_count, fixture_count, answer_count, ..] = bytes else return none
  guests_at = header_size + Int(name_size)
  fixtures_at = guests_at + guest_count
  answer_at = fixtures_at + 2 * Int(fixture_count)
  if bytes.size != answer_at + 2 * Int(answer_count) { return none }
  Puzzle {
    name: try Name.of(try bytes[header_size..guests_at].utf8()),
    design: Design {
      rhythm: try Rhythm.all.get(rhythm),
      guests: try guests_in(bytes[guests_at..fixtures_at]),
      fixtures: try unpacked(bytes[fixtures_at..answer_at]),
      answer: try unpacked(bytes[answer_at..]),
    },
  }
}

fn guests_in(bytes: [u8]) -> List<Guest>? {
  if bytes.any(place => place >= whole_fleet.size) { return none }
  bytes.map(place => whole_fleet[place])
}

// A piece is two bytes, one for its kind and column, and one for its facing and row.
fn packed(pieces: [Piece]) -> List<u8> {
  claim result.size == 2 * pieces.size
  claim every i, piece in pieces { piece_in(result[2 * i], result[2 * i + 1]) == piece }

  var bytes = List<u8>()
  for piece in pieces {
    bytes.push(u8(Int(piece.kind) * columns + piece.tile.x))
    bytes.push(u8(Int(piece.facing) * rows + piece.tile.y))
  }

  bytes
}

fn unpacked(bytes: [u8]) -> List<Piece>? {
  claim (result is none)
    == any i in 0..bytes.size / 2 { piece_in(bytes[2 * i], bytes[2 * i + 1]) is none }
  claim if result is some(pieces) {
    pieces.size == bytes.size / 2
      and every i, piece in pieces { piece_in(bytes[2 * i], bytes[2 * i + 1]) == piece }
  }

  var pieces = List<Piece>()
  for i in 0..bytes.size / 2 { pieces.push(try piece_in(bytes[2 * i], bytes[2 * i + 1])) }
  pieces
}

fn piece_in(first: Int, second: Int) -> Piece? {
  Piece {
    kind: try Kind.all.get(first / columns),
    tile: try Tile.at(first % columns, second % rows),
    facing: try Direction.all.get(second / rows),
  }
}
