import ./grid { Area }
import ./guests { Outcome, duchess, kai, luna, pip, tuck }
import ./pieces { line_of, one }

// The puzzle that most tests use: free play's port, with a gap in its wall and a berth too few.
pub fn mind_the_gap(rhythm: Rhythm = :steady) -> Design {
  wall = line_of(:quay, (13, 8), (13, 10))
  Design {
    rhythm,
    guests: whole_fleet,
    fixtures: free_play.head_start.filter(piece => not wall.has(piece)),
    answer: wall + [one(:dinghy_jetty, 20, 9)],
  }
}

// A puzzle that's nearly as large as any can be, in which all but one tile of the last 16 columns
// is loose.
pub fn wall_to_wall() -> Design {
  blocks = grid.all_tiles()
    .filter(tile => tile.x >= 8 and (tile.x, tile.y) != (8, 5))
    .map(tile => Piece { kind: if tile.x < 16 { :quay } else { :sponge }, tile })
  Design { rhythm: :steady, guests: [luna], fixtures: [], answer: blocks }
}

// "Mind the gap" as it's sent back by a player who did without its first block.
pub fn narrower_gap(rhythm: Rhythm = :steady) -> Design {
  gap = mind_the_gap(rhythm: rhythm)
  gap.sent_back(gap.answer[1..])
}

fn port_with(guests: List<Guest>, loose: [Kind]) -> Design {
  Design {
    rhythm: :steady,
    guests,
    fixtures: free_play.head_start.filter(piece => not loose.has(piece.kind)),
    answer: free_play.head_start.filter(piece => loose.has(piece.kind)),
  }
}

fn outcomes(design: Design, harbor: Harbor) -> List<Outcome> {
  design.verdict_on(harbor).stays.map(stay => stay.outcome)
}

const dinghy_berth = Outcome.settled(Area { x: 19, y: 2, width: 1, height: 1 }, 8)
const tug_berth = Outcome.settled(Area { x: 15, y: 9, width: 2, height: 2 }, 8)
const ferry_berth = Outcome.settled(Area { x: 14, y: 2, width: 3, height: 3 }, 10)

test "the toy box has the loose jetties, and twice the loose quay and sponge" {
  expect mind_the_gap().toy_box() == ToyBox { quays: 6, dinghy_jetties: 1 }
  expect wall_to_wall().toy_box() == ToyBox { quays: 190, sponges: 192 }
  expect (mind_the_gap().par(), wall_to_wall().par()) == (4, 191)
}

test "an answer has to please everyone under the puzzle's own rhythm" {
  expect Rhythm.all.map(rhythm => mind_the_gap(rhythm: rhythm).flaw())
    == [some(:unhappy_guest), none, none]
}

test "a loose jetty loses a tie to one that's stuck down, however old it is" {
  loose: List<Kind> = each([], [:dinghy_jetty], [:dinghy_jetty, :tug_jetty])
  spoiled = port_with([pip, tuck, duchess], loose)
  expect outcomes(spoiled, spoiled.solution()) == [tug_berth, ferry_berth, :all_taken]
  expect spoiled.flaw() == :unhappy_guest

  sound = port_with([pip, tuck, duchess], [:tug_jetty])
  expect outcomes(sound, sound.solution()) == [dinghy_berth, tug_berth, ferry_berth]
  expect outcomes(sound, sound.start()) == [dinghy_berth, ferry_berth, :all_taken]
  expect sound.flaw() is none and sound.par() == 1
}

test "the flaws come in order, and depend on the order of the guests" {
  expect port_with([], []).flaw() == :no_guest
  expect port_with([luna, kai], []).flaw() == :unhappy_guest
  expect port_with([kai, luna], []).flaw() == :already_solved
}

test "free play can't make a puzzle with a stranger, a twin, an overlap or too many pieces" {
  (gap, full) = (mind_the_gap(), wall_to_wall())
  expect gap.could_be_made() and full.could_be_made()
  expect not Design { ..gap, guests: [Guest { ..pip, wish: 99 }] }.could_be_made()
  expect not Design { ..gap, guests: [pip, tuck, pip] }.could_be_made()
  for extra in [one(:quay, 13, 11), one(:quay, 19, 9), one(:quay, 6, 0), one(:tug_jetty, 8, 11)] {
    expect not Design { ..gap, answer: gap.answer + [extra] }.could_be_made()
    expect not Design { ..gap, fixtures: gap.fixtures + [extra] }.could_be_made()
  }

  // There are 95 quay blocks in its answer, and free play has 99.
  expect Design { ..full, fixtures: line_of(:quay, (7, 0), (7, 3)) }.could_be_made()
  expect not Design { ..full, fixtures: line_of(:quay, (7, 0), (7, 4)) }.could_be_made()
}

test "however a harbor is split, the puzzle's start and solution leave out no piece" (
  pieces: List<(Piece, Bool)>,
) {
  var harbor = Harbor([], free_play.toy_box)
  var design = Design { rhythm: :steady, guests: [pip], fixtures: [], answer: [] }
  for (piece, is_loose) in pieces {
    if harbor.place(piece) is not none { continue }
    if is_loose { design.answer.push(piece) } else { design.fixtures.push(piece) }
  }

  expect design.could_be_made() and design.start().pieces() == design.fixtures
  expect design.solution().pieces() == design.fixtures + design.answer
}

test "a puzzle that's sent back has the first toy box, however often it goes to and fro" {
  once = narrower_gap(rhythm: :giddy)
  twice = once.sent_back(once.answer[1..])
  for (design, par) in [(once, 3), (twice, 2)] {
    expect design.par() == par and design.toy_box() == ToyBox { quays: 6, dinghy_jetties: 1 }
    expect design.could_be_made() and design.flaw() is none
  }
}

test "a better answer may have more quay than free play does" {
  full = wall_to_wall()
  back = full.sent_back(full.answer[1..].map(piece => Piece { ..piece, kind: :quay }))
  expect back.par() == 190 and back.could_be_made() and back.solution().left(:quay) == 0
}

test "nobody can send back an answer that's no better, or that the first puzzle couldn't hold" {
  (gap, back) = (mind_the_gap(), narrower_gap())
  expect not gap.sent_back(gap.answer).could_be_made()
  for extra in [one(:quay, 13, 11), one(:quay, 13, 9), one(:quay, 6, 0), one(:sponge, 18, 6)] {
    expect not gap.sent_back([one(:quay, 13, 9), extra]).could_be_made()
  }

  expect not Design { ..back, fixtures: back.fixtures + [one(:quay, 13, 11)] }.could_be_made()
  expect not Design { ..back, guests: [pip, pip] }.could_be_made()

  // Free play has 9 dinghy jetties, and one is a fixture.
  expect Design { ..back, first_loose: ToyBox { quays: 3, dinghy_jetties: 8 } }.could_be_made()
  expect not Design { ..back, first_loose: ToyBox { quays: 3, dinghy_jetties: 9 } }.could_be_made()
}
