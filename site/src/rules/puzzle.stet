// A level that a player made, and the check that it passes before it's played.
import unicode
import ./design { Design }
import ./levels { Level }
import ./links { code_for }
import ./winning { can_be_won_at_par, is_won_at_start }

pub const longest_name = 40

// A text field can't hold a line break, so no maker could have typed one.
pub type Name = Text
  where 1 <= it.char_count() <= longest_name
    and unicode.trim(it) == it
    and not it.has('\n')
    and not it.has('\r')

pub fn name_from(typed: Str) -> Name? { Name.of(unicode.trim(typed)) }

pub data Puzzle { name: Name, design: Design }

// Its id is its whole code, so two puzzles that differ at all are saved apart.
pub fn Puzzle.level(self) -> Level {
  Level {
    id: code_for(self),
    title: @name,
    brief: "A homemade puzzle. Can you please every guest?",
    rhythm: @design.rhythm,
    fixtures: @design.fixtures,
    toy_box: @design.toy_box(),
    guests: @design.guests,
    par: @design.par(),
  }
}

// This is the only form in which the page can show a puzzle.
pub type Playable { pub readonly level: Level }
  claim can_be_won_at_par(@level)
  claim not is_won_at_start(@level)
  claim @level.is_puzzle()

pub fn Puzzle.playable(self) -> Playable? {
  claim (result is not none) == (@design.could_be_made() and @design.flaw() is none)
  claim if result is some(playable) { playable.level == @level() }

  if not @design.could_be_made() or @design.flaw() is not none { return none }
  Playable { level: @level() }
}
