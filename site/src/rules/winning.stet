// What it means to win a level or a puzzle. Only claims use this.
import ./harbor { Harbor }
import ./levels { Level }
import ./verdict { judge }

pub spec fn is_built_in(harbor: Harbor, level: Level) -> Bool {
  harbor.fixtures == Harbor(level.fixtures, level.toy_box).fixtures
    and harbor.toy_box == level.toy_box
}

pub spec fn pleases_everyone(harbor: Harbor, level: Level) -> Bool {
  judge(harbor, level.rhythm, level.guests).is_everyone_happy()
}

// A harbor never has more pieces than its toy box.
pub spec fn can_be_won_at_par(level: Level) -> Bool {
  level.par is some(par) and any harbor: Harbor {
    is_built_in(harbor, level) and harbor.placed.size <= par and pleases_everyone(harbor, level)
  }
}

pub spec fn is_won_at_start(level: Level) -> Bool {
  any harbor: Harbor {
    is_built_in(harbor, level)
      and harbor.placed == level.head_start
      and pleases_everyone(harbor, level)
  }
}
