// A puzzle in all but its name, and what it takes for one to be worth sending.
import ./guests { Guest }
import ./harbor { Harbor, ToyBox }
import ./levels { free_play, whole_fleet }
import ./pieces { Kind, Piece }
import ./rhythm { Rhythm }
import ./verdict { Verdict, judge }

// Free play's toy box has 99 quay blocks, 99 sponges, and 9, 6 and 3 of the three jetties. Only
// claims use this, and it's spelled out so that they check the toy box and don't just follow it.
const most_pieces = 216

// The guests are in the order that they choose, and each list of pieces has its oldest first.
pub data Design {
  rhythm: Rhythm,
  guests: List<Guest>,
  fixtures: List<Piece>,
  answer: List<Piece>,

  // If it was sent back, this is how many of each piece were loose when it was first made.
  first_loose: ToyBox? = none,
}

pub type Flaw = no_name | no_guest | unhappy_guest | already_solved

pub fn Design.par(self) -> Int { @answer.size }

pub fn Design.toy_box(self) -> ToyBox {
  claim every kind: Kind {
    result.count(kind)
      == (@first_loose?.count(kind) else @answer.count(piece => piece.kind == kind))
        * if kind.is_jetty { 1 } else { 2 }
  }

  loose = @loose()
  ToyBox { ..loose, quays: 2 * loose.quays, sponges: 2 * loose.sponges }
}

fn Design.loose(self) -> ToyBox {
  @first_loose else ToyBox.of(kind => @answer.count(piece => piece.kind == kind))
}

// The same puzzle and toy box, with another answer and so another par.
pub fn Design.sent_back(self, answer: [Piece]) -> Design {
  Design { ..self, answer, first_loose: @loose() }
}

// Any harbor of a puzzle's that's under its par can be the answer that it's sent back with.
pub proof fn can_be_sent_back(design: Design, better: Harbor, back: Design) {
  require design.could_be_made(), design.start().is_bare_form_of(better)
  require better.placed.size < design.par(), back == design.sent_back(better.placed)
  claim if back.could_be_made() returns could { could }
  claim if back.start() returns start { start == design.start() }
  claim if back.solution() returns solution { solution == better }

  counts_by_kind(design.answer)
}

pub fn Design.start(self) -> Harbor { Harbor(@fixtures, @toy_box()) }

// The answer goes in after the fixtures, so a loose jetty loses a tie to any that's stuck down.
pub fn Design.solution(self) -> Harbor { @start().with_pieces(@answer) }

pub fn Design.verdict_on(self, harbor: Harbor) -> Verdict { judge(harbor, @rhythm, @guests) }

// The first thing that's wrong, of those that aren't about the name.
pub fn Design.flaw(self) -> Flaw? {
  if @guests.is_empty() { return :no_guest }
  if not @verdict_on(@solution()).is_everyone_happy() { return :unhappy_guest }
  if @verdict_on(@start()).is_everyone_happy() { return :already_solved }
  none
}

// Whether free play has these guests, one of each, and these pieces could have come from it.
pub fn Design.could_be_made(self) -> Bool {
  // This is what keeps a link short.
  claim if result {
    @guests.size <= 6 and @fixtures.size + @answer.size <= most_pieces
  }

  proof counts_by_guest(@guests)
  @guests.all(guest => whole_fleet.has(guest))
    and whole_fleet.all(guest => @guests.count(other => other == guest) <= 1)
    and if @first_loose is some(loose) { @improves_on(loose) } else { @fits_in_free_play() }
}

fn Design.fits_in_free_play(self) -> Bool {
  claim if result { @fixtures.size + @answer.size <= most_pieces }

  pieces = @fixtures + @answer
  harbor = Harbor([], free_play.toy_box).with_pieces(pieces)
  proof counts_by_kind(harbor.placed)
  harbor.placed == pieces
}

// Free play has to have had the first puzzle's pieces. A better answer comes from that puzzle's toy
// box, so it may have more quay or sponge than free play does.
fn Design.improves_on(self, loose: ToyBox) -> Bool {
  claim if result { @fixtures.size + @answer.size <= most_pieces }

  Kind.all.all(kind => {
    @fixtures.count(piece => piece.kind == kind) + loose.count(kind)
      <= free_play.toy_box.count(kind)
  })
    and @par() < Kind.all.sum(kind => loose.count(kind))
    and @start().fixtures == @fixtures
    and @solution().placed == @answer
}

proof fn counts_by_kind(pieces: [Piece]) {
  claim pieces.size == Kind.all.sum(kind => pieces.count(piece => piece.kind == kind))

  if pieces.size > 0 { counts_by_kind(pieces[..pieces.size - 1]) }
}

proof fn counts_by_guest(guests: [Guest]) {
  claim if guests.all(guest => whole_fleet.has(guest)) {
    guests.size <= whole_fleet.sum(guest => guests.count(other => other == guest))
  }

  if guests.size > 0 { counts_by_guest(guests[..guests.size - 1]) }
}
