// Writes a puzzle as the code that goes in its link, and reads it back. People keep links, so what
// a code means must never change. After the prefix, it's these bytes in hex: the rhythm, the size
// of each of the four parts, and then the name, the guests, the fixtures and the answer. A puzzle
// that was sent back ends with how many of each piece were first loose. Its first byte says so, or
// else it could be cut short into a puzzle with another toy box.
import codec
import ./design { Design }
import ./grid { Direction, Tile, columns, rows }
import ./guests { Guest }
import ./harbor { ToyBox }
import ./levels { whole_fleet }
import ./pieces { Kind, Piece }
import ./puzzle { Name, Puzzle }
import ./rhythm { Rhythm }

pub const code_prefix = "puzzle-"
const header_size = 5
const sent_back_mark = 0x10

pub fn code_for(puzzle: Puzzle) -> Text {
  // So two puzzles that differ never share a code.
  claim puzzle_in(result) == puzzle
  claim result.starts_with(code_prefix)

  // A link adds a `#` and the code to the game's address.
  claim if puzzle.design.could_be_made() { 1 + result.size <= 1500 }

  Design { rhythm, guests, fixtures, answer, first_loose } = puzzle.design
  mark = if first_loose is none { 0 } else { sent_back_mark }
  sizes = [puzzle.name.size, guests.size, fixtures.size, answer.size]
  bytes = concat([
    [u8(mark + Int(rhythm))],
    sizes.map(size => u8(size)),
    puzzle.name,
    guests.map(guest => u8(whole_fleet.find(guest) else panic("a guest isn't one of the fleet"))),
    packed(fixtures),
    packed(answer),
    counts_of(first_loose),
  ])

  code_prefix + codec.hex(bytes)
}

// This doesn't judge the puzzle. A code that's cut short disagrees with its own sizes.
pub fn puzzle_in(code: Str) -> Puzzle? {
  bytes = try codec.from_hex(try code.strip_prefix(code_prefix))
  [first, name_size, guest_count, fixture_count, answer_count, ..] = bytes else return none
  is_sent_back = first >= sent_back_mark
  guests_at = header_size + Int(name_size)
  fixtures_at = guests_at + guest_count
  answer_at = fixtures_at + 2 * Int(fixture_count)
  counts_at = answer_at + 2 * Int(answer_count)
  if bytes.size != counts_at + if is_sent_back { Kind.all.size } else { 0 } { return none }
  Puzzle {
    name: try Name.of(try bytes[header_size..guests_at].utf8()),
    design: Design {
      rhythm: try Rhythm.all.get(if is_sent_back { first - sent_back_mark } else { first }),
      guests: try guests_in(bytes[guests_at..fixtures_at]),
      fixtures: try unpacked(bytes[fixtures_at..answer_at]),
      answer: try unpacked(bytes[answer_at..counts_at]),
      first_loose: if is_sent_back {
        ToyBox.of(kind => bytes[counts_at + Int(kind)])
      } else {
        none
      },
    },
  }
}

fn guests_in(bytes: [u8]) -> List<Guest>? {
  if bytes.any(place => place >= whole_fleet.size) { return none }
  bytes.map(place => whole_fleet[place])
}

fn counts_of(first_loose: ToyBox?) -> List<u8> {
  loose = first_loose else return []
  Kind.all.map(kind => u8(loose.count(kind)))
}

// A piece is two bytes, one for its kind and column, and one for its facing and row.
fn packed(pieces: [Piece]) -> List<u8> {
  claim result.size == 2 * pieces.size
  claim every i, piece in pieces { piece_in(result[2 * i], result[2 * i + 1]) == piece }

  var bytes = List<u8>()
  for piece in pieces {
    bytes.push(u8(Int(piece.kind) * columns + piece.tile.x))
    bytes.push(u8(Int(piece.facing) * rows + piece.tile.y))
  }

  bytes
}

fn unpacked(bytes: [u8]) -> List<Piece>? {
  claim (result is none)
    == any i in 0..bytes.size / 2 { piece_in(bytes[2 * i], bytes[2 * i + 1]) is none }
  claim if result is some(pieces) {
    pieces.size == bytes.size / 2
      and every i, piece in pieces { piece_in(bytes[2 * i], bytes[2 * i + 1]) == piece }
  }

  var pieces = List<Piece>()
  for i in 0..bytes.size / 2 { pieces.push(try piece_in(bytes[2 * i], bytes[2 * i + 1])) }
  pieces
}

fn piece_in(first: Int, second: Int) -> Piece? {
  Piece {
    kind: try Kind.all.get(first / columns),
    tile: try Tile.at(first % columns, second % rows),
    facing: try Direction.all.get(second / rows),
  }
}
