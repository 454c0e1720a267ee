import ./design { mind_the_gap, narrower_gap, wall_to_wall }
import ./guests { duchess, kai, luna, pip }
import ./harbor { Harbor }
import ./levels { free_play }
import ./pieces { line_of, one }
import ./puzzle { name_from }

pub fn code_of(name: Str, design: Design) -> Text {
  code_for(Puzzle { name: name_from(name) else panic("that's no name"), design })
}

// A link that was sent before puzzles could be sent back.
pub const gap_code =
  "puzzle-010c0637044d696e6420746865206761700001020304050c000c010b010b020a020a030a04"
    + "09040905090608060807070707080d0b0d000e000f00100011001200130014000e0b0f0b100b110b120b130b2d002e00"
    + "2f002f012f022f032f042f052f062f072f082f092f0a2f0b2e072e082e092e0a2e0b2d0a2d0b2c0b2e016f2556214325"
    + "0d080d090d0a4409"

fn opens(code: Str) -> Bool { puzzle_in(code)?.playable() is not none }

test "a code that has been sent keeps its meaning" {
  design = Design {
    rhythm: :giddy,
    guests: whole_fleet.reversed(),
    fixtures: [one(:quay, 7, 0), one(:sponge, 23, 11), one(:dinghy_jetty, 9, 2, :north)],
    answer: [one(:tug_jetty, 12, 5, :east), one(:ferry_jetty, 20, 3, :south)],
  }

  code = "puzzle-0202060302" + "4869" + "050403020100" + "07002f0b390e" + "541d7427"
  expect puzzle_in(code) == Puzzle { name: "Hi", design } and code_of("Hi", design) == code
  expect whole_fleet.map(guest => guest.name) == ["Duchess", "Tuck", "Pip", "Minnow", "Kai", "Luna"]

  loose = ToyBox { quays: 90, sponges: 17, dinghy_jetties: 3, tug_jetties: 2, ferry_jetties: 1 }
  back = Design { ..design, first_loose: loose }
  back_code =
    "puzzle-1202060302" + "4869" + "050403020100" + "07002f0b390e" + "541d7427" + "5a11030201"
  expect puzzle_in(back_code) == Puzzle { name: "Hi", design: back }
  expect code_of("Hi", back) == back_code

  // A puzzle is saved under its code, so that has to be written as it was too.
  expect puzzle_in(gap_code) == Puzzle { name: "Mind the gap", design: mind_the_gap() }
  expect code_of("Mind the gap", mind_the_gap()) == gap_code
}

test "any puzzle comes back whole from its code, and from no part of it" (
  typed: Text,
  rhythm: Rhythm,
  invited: List<u8>,
  pieces: List<(Piece, Bool)>,
  is_sent_back: Bool,
) {
  var harbor = Harbor([], free_play.toy_box)
  guests = Set.of(invited.map(place => whole_fleet[place % 6])).keys()
  var design = Design { rhythm, guests, fixtures: [], answer: [] }
  for (piece, is_loose) in pieces {
    if harbor.place(piece) is not none { continue }
    if is_loose { design.answer.push(piece) } else { design.fixtures.push(piece) }
  }

  if is_sent_back {
    design = design.sent_back(design.answer[design.answer.size / 2..])
  }

  puzzle = Puzzle { name: name_from(typed) else "Nameless", design }
  code = code_for(puzzle)
  expect puzzle_in(code) == puzzle and puzzle_in(code + "00") is none
  for size in 0..code.size { expect puzzle_in(code[..size]) is none }
}

test "a code with any byte altered is refused, or is the very code of another puzzle" (
  at: u16,
  byte: u8,
) {
  design = each(mind_the_gap(), narrower_gap())
  var bytes = codec.from_hex(code_of("Mind the gap", design)[code_prefix.size..]) else []
  bytes[at % bytes.size] = byte
  code = code_prefix + codec.hex(bytes)
  if puzzle_in(code) is some(puzzle) { expect code_for(puzzle) == code }
}

test "the longest name and a full bath fit in a link" {
  full = wall_to_wall()
  fixtures = line_of(:quay, (7, 0), (7, 3)) + line_of(:sponge, (7, 4), (7, 6))
  code = code_of("🦆".repeat(40), Design { ..full, guests: whole_fleet, fixtures })
  expect "#{code}".size == 1142
  back = Design { ..full, guests: whole_fleet, fixtures }.sent_back(full.answer[1..])
  expect back.could_be_made() and "#{code_of("🦆".repeat(40), back)}".size == 1148
}

test "a name is trimmed, and then has 1 to 40 characters on one line" {
  expect name_from("\u{a0} a  <b> \t") == "a  <b>"
  expect name_from(" {"🦆".repeat(40)} ") == "🦆".repeat(40)
  for typed in ["", " \u{3000}", "a".repeat(41), "a\nb"] { expect name_from(typed) is none }
}

test "a code with a name that couldn't have been typed is refused" {
  code = code_of("abc", mind_the_gap())
  expect opens(code.replace("616263", "612063"))
  for name in ["206263", "616220", "610a63", "61ff63"] {
    expect not opens(code.replace("616263", name))
  }
}

test "only a sound puzzle that free play could make can be played" {
  gap = mind_the_gap()
  expect opens(code_of("Gap", gap)) and opens(code_of("Full", wall_to_wall()))
  for design in [
    Design { ..gap, answer: gap.answer[..3] },
    Design { ..gap, answer: gap.answer + [one(:quay, 13, 11)] },
    Design { ..gap, guests: gap.guests + [pip] },
    Design { ..gap, guests: [pip, pip] },
    Design { ..gap, guests: [] },
    Design { ..gap, guests: [duchess, kai, luna] },
    Design { ..gap, fixtures: gap.fixtures + gap.answer, answer: [] },
    Design { ..gap, fixtures: gap.fixtures + [one(:quay, 13, 11)] },
    Design { ..gap, rhythm: :lazy },
  ] {
    expect puzzle_in(code_of("Gap", design))?.design == design and not opens(code_of("Gap", design))
  }
}

test "a puzzle that's sent back is played only if its answer wins, and beats the first par" {
  gap = mind_the_gap()
  expect opens(code_of("Gap", narrower_gap()))
  for answer in [gap.answer, gap.answer[..3], gap.answer[2..], gap.answer[..0]] {
    expect not opens(code_of("Gap", gap.sent_back(answer)))
  }
}
