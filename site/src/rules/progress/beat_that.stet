// A puzzle's best that's under par, the harbor that earned it, and the puzzle that those make.
part of progress

// A puzzle's best, if it's good enough to send back.
pub fn Progress.best_under_par(self, level: Level) -> Int? {
  spec is_under =
    @best_in(level, level.rhythm) is some(best) and level.par is some(par) and best < par
  claim result == if level.is_puzzle() and is_under { @best_in(level, level.rhythm) } else { none }

  best = try @best_in(level, level.rhythm)
  if level.is_puzzle() and best < try level.par { best } else { none }
}

// Whether a harbor wins a puzzle with just as many pieces as a best that's under par.
spec fn Progress.is_best(self, harbor: Harbor, level: Level) -> Bool {
  is_built_in(harbor, level)
    and pleases_everyone(harbor, level)
    and @best_under_par(level) == harbor.placed.size
}

fn Progress.has_best_aside(self, level: Level) -> Bool {
  @best_harbors.get(level.id) is some(pieces) and @best_under_par(level) == pieces.size
}

// An older save didn't set this harbor aside, but it may still be in the bath, or just cleared.
pub fn Progress.best_harbor_in(self, level: Level) -> Harbor? {
  claim if result is some(harbor) { @is_best(harbor, level) }

  // It's found if it's saved anywhere, and the one that was set aside comes first.
  claim every harbor: Harbor {
    if @is_best(harbor, level) {
      (if @best_harbors.get(level.id) == harbor.placed { result == harbor })
        and (if @harbors.get(level.id) == harbor.placed { result is not none })
        and (if @cleared.get(level.id) == harbor.placed { result is not none })
    }
  }

  best = try @best_under_par(level)
  for kept in [@best_harbors.get(level.id), @harbors.get(level.id), @cleared.get(level.id)] {
    pieces = kept else continue
    if pieces.size != best { continue }
    harbor = rebuilt(level, pieces)
    if harbor.placed == pieces and judge(harbor, level.rhythm, level.guests).is_everyone_happy() {
      return harbor
    }
  }

  none
}

// The puzzle that Beat that sends. It needs the best harbor, since a link has to carry an answer.
pub fn Progress.sent_back(self, puzzle: Puzzle) -> Puzzle? {
  spec first = puzzle.level()
  claim (result is none) == (@best_harbor_in(first) is none)

  // It's a puzzle of its own, with the best as its par, and all else the same.
  claim if result is some(back) and back.level() returns level {
    level == Level { ..first, id: level.id, par: @best_in(first, first.rhythm) }
      and level.id != first.id
  }

  // Nobody is given a link that the game would refuse to play.
  claim if result is some(back) and puzzle.playable() is not none {
    if back.playable() returns opened { opened is not none }
  }

  harbor = try @best_harbor_in(puzzle.level())
  design = puzzle.design.sent_back(harbor.placed)
  proof if puzzle.playable() is not none { can_be_sent_back(puzzle.design, harbor, design) }
  Puzzle { ..puzzle, design }
}
