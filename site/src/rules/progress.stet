// What's kept between visits. Levels are named by their ids, and so are puzzles.
import json { Json }
import ./design { can_be_sent_back }
import ./harbor { Harbor }
import ./levels { Level, free_play, levels }
import ./pieces { Piece }
import ./puzzle { Playable, Puzzle, pleases_everyone }
import ./rhythm { Rhythm }
import ./verdict { Verdict, judge }
import ./workbench { Draft }

pub data Progress {
  last_level: Text = "",
  free_play_rhythm: Rhythm = :steady,
  harbors: Map<Text, List<Piece>> = Map(),

  // The best scores, each under its `score_key`.
  fewest_pieces: Map<Text, Int> = Map(),

  // The pieces that Start over took away, in each level where that was the last change.
  cleared: Map<Text, List<Piece>> = Map(),

  // The puzzles that were opened here, the latest added first. Each one's id is its whole code.
  puzzles: List<Text> = [],

  // The pieces that earned the best, in each puzzle where that's under par.
  best_harbors: Map<Text, List<Piece>> = Map(),
}

pub const most_puzzles = 30

pub Progress is Json

pub type Medal = unsolved | solved | gold

// A level's own rhythm goes by its id alone. So a save from when free play had just one best counts
// that as Steady's.
fn score_key(level: Level, rhythm: Rhythm) -> Text {
  if rhythm == level.rhythm { level.id } else { "{level.id}/{rhythm.name}" }
}

// No two levels or rhythms share a best.
pub proof fn scores_are_kept_apart(first: Level, second: Level, a: Rhythm, b: Rhythm) {
  require levels.has(first), levels.has(second)
  claim (score_key(first, a) == score_key(second, b)) == (first == second and a == b)
}

// Every level, free play and every other puzzle has the harbor and the best that it had before, and
// whatever Start over took from it.
spec fn Progress.differs_only_in(self, puzzle: Level, before: Progress) -> Bool {
  (every level in levels {
    every rhythm: Rhythm { @agrees_on(level, rhythm, before) }
  })
    and every other: Level {
      if other.is_puzzle() and other.id != puzzle.id { @agrees_on(other, other.rhythm, before) }
    }
}

spec fn Progress.agrees_on(self, level: Level, rhythm: Rhythm, other: Progress) -> Bool {
  @harbors.get(level.id) == other.harbors.get(level.id)
    and @cleared.get(level.id) == other.cleared.get(level.id)
    and @best_in(level, rhythm) == other.best_in(level, rhythm)
    and @best_harbors.get(level.id) == other.best_harbors.get(level.id)
}

pub fn Progress.best_in(self, level: Level, rhythm: Rhythm) -> Int? {
  @fewest_pieces.get(score_key(level, rhythm))
}

// A puzzle's best, if it's good enough to send back.
pub fn Progress.best_under_par(self, level: Level) -> Int? {
  spec is_under =
    @best_in(level, level.rhythm) is some(best) and level.par is some(par) and best < par
  claim result == if level.is_puzzle() and is_under { @best_in(level, level.rhythm) } else { none }

  best = try @best_in(level, level.rhythm)
  if level.is_puzzle() and best < try level.par { best } else { none }
}

// Whether a harbor wins a puzzle with just as many pieces as a best that's under par.
spec fn Progress.is_best(self, harbor: Harbor, level: Level) -> Bool {
  is_built_in(harbor, level)
    and pleases_everyone(harbor, level)
    and @best_under_par(level) == harbor.placed.size
}

// An older save didn't set this harbor aside, but it may still be in the bath, or just cleared.
pub fn Progress.best_harbor_in(self, level: Level) -> Harbor? {
  claim if result is some(harbor) { @is_best(harbor, level) }

  // It's found if it's saved anywhere, and the one that was set aside comes first.
  claim every harbor: Harbor {
    if @is_best(harbor, level) {
      (if @best_harbors.get(level.id) == harbor.placed { result == harbor })
        and (if @harbors.get(level.id) == harbor.placed { result is not none })
        and (if @cleared.get(level.id) == harbor.placed { result is not none })
    }
  }

  best = try @best_under_par(level)
  for kept in [@best_harbors.get(level.id), @harbors.get(level.id), @cleared.get(level.id)] {
    pieces = kept else continue
    if pieces.size != best { continue }
    harbor = rebuilt(level, pieces)
    if harbor.placed == pieces and judge(harbor, level.rhythm, level.guests).is_everyone_happy() {
      return harbor
    }
  }

  none
}

// The puzzle that Beat that sends. It needs the best harbor, since a link has to carry an answer.
pub fn Progress.sent_back(self, puzzle: Puzzle) -> Puzzle? {
  spec first = puzzle.level()
  claim (result is none) == (@best_harbor_in(first) is none)

  // It's a puzzle of its own, with the best as its par, and all else the same.
  claim if result is some(back) and back.level() returns level {
    level == Level { ..first, id: level.id, par: @best_in(first, first.rhythm) }
      and level.id != first.id
  }

  // Nobody is given a link that the game would refuse to play.
  claim if result is some(back) and puzzle.playable() is not none {
    if back.playable() returns opened { opened is not none }
  }

  harbor = try @best_harbor_in(puzzle.level())
  design = puzzle.design.sent_back(harbor.placed)
  proof if puzzle.playable() is not none { can_be_sent_back(puzzle.design, harbor, design) }
  Puzzle { ..puzzle, design }
}

// Sets aside an older save's best harbor, before a move can replace it.
fn Progress.rescue_older_best(edit self, level: Level) {
  claim identical(self, Progress { ..old self, best_harbors: @best_harbors })
  claim every id: Text {
    id == level.id or @best_harbors.get(id) == old @best_harbors.get(id)
  }

  if @has_best_aside(level) { return }
  harbor = @best_harbor_in(level) else return
  @best_harbors[level.id] = harbor.placed
}

fn Progress.has_best_aside(self, level: Level) -> Bool {
  @best_harbors.get(level.id) is some(pieces) and @best_under_par(level) == pieces.size
}

pub fn Progress.keep(edit self, level: Level, rhythm: Rhythm, verdict: Verdict, cleared: Harbor?) {
  proved require verdict == judge(verdict.harbor, rhythm, level.guests)
  proved require not @has_forgotten(level)

  // The harbor that's saved is the one that was judged, and it's the only one that can earn a
  // score.
  spec pieces = verdict.harbor.placed
  claim @harbors.get(level.id) == pieces and @last_level == level.id
  claim @cleared.get(level.id) == cleared?.placed
  claim if verdict.is_everyone_happy() {
    @best_in(level, rhythm) == min(pieces.size, old @best_in(level, rhythm) else pieces.size)
  } else {
    identical(@fewest_pieces, old @fewest_pieces)
  }

  // No other rhythm or level gets a score from it.
  claim every other: Rhythm {
    other == rhythm or @best_in(level, other) == old @best_in(level, other)
  }

  claim every name: Text {
    name == score_key(level, rhythm) or @fewest_pieces.get(name) == old @fewest_pieces.get(name)
  }

  // A best score is never lost or made worse, and nothing of another level's changes.
  claim every id, fewest in old @fewest_pieces {
    @fewest_pieces.get(id) is some(now) and now <= fewest
  }

  claim @free_play_rhythm == old @free_play_rhythm and @puzzles == old @puzzles
  claim every id: Text {
    id == level.id
      or (@harbors.get(id) == old @harbors.get(id) and @cleared.get(id) == old @cleared.get(id))
  }

  claim if level.is_puzzle() and rhythm == level.rhythm { @differs_only_in(level, old self) }

  // A best under par has a harbor set aside, which no move loses unless it earns a better one.
  claim if rhythm == level.rhythm and @is_best(verdict.harbor, level) {
    @best_harbors.get(level.id)?.size == pieces.size
  }

  claim if old @has_best_aside(level) and @best_under_par(level) == old @best_under_par(level) {
    @best_harbors.get(level.id) == old @best_harbors.get(level.id)
  }

  @rescue_older_best(level)
  @last_level = level.id
  @harbors[level.id] = verdict.harbor.placed
  if cleared is some(harbor) {
    @cleared[level.id] = harbor.placed
  } else {
    _ = @cleared.swap_remove(level.id)
  }

  used = verdict.harbor.placed.size
  if verdict.is_everyone_happy() {
    @fewest_pieces[score_key(level, rhythm)] = min(used, @best_in(level, rhythm) else used)

    // The first harbor to earn a best stays, so that a best is always sent back as the same puzzle.
    if @best_under_par(level) == used and not @has_best_aside(level) {
      @best_harbors[level.id] = verdict.harbor.placed
    }
  }

  prove every other: Level {
    every pace: Rhythm {
      if other.id != level.id and score_key(other, pace) != score_key(level, rhythm) {
        @agrees_on(other, pace, old self)
      }
    }
  }
}

// Nothing is saved of a puzzle that has been removed.
pub fn Progress.has_forgotten(self, level: Level) -> Bool {
  level.is_puzzle() and not @puzzles.has(level.id)
}

pub fn Progress.has_room_for(self, puzzle: Playable) -> Bool {
  @puzzles.has(puzzle.level.id) or @puzzles.size < most_puzzles
}

pub fn Progress.add_puzzle(edit self, puzzle: Playable) {
  claim @puzzles
    == if old @puzzles.has(puzzle.level.id) or old @puzzles.size >= 30 {
      old @puzzles
    } else {
      [puzzle.level.id] + old @puzzles
    }

  claim identical(self, Progress { ..old self, puzzles: @puzzles })

  if @has_room_for(puzzle) and not @puzzles.has(puzzle.level.id) {
    @puzzles.insert(0, puzzle.level.id)
  }
}

pub fn Progress.remove_puzzle(edit self, puzzle: Level) {
  proved require puzzle.is_puzzle()
  claim @puzzles == (old @puzzles).filter(id => id != puzzle.id)
  claim not @harbors.has(puzzle.id) and not @cleared.has(puzzle.id)
  claim @best_in(puzzle, puzzle.rhythm) is none and not @best_harbors.has(puzzle.id)
  claim @last_level == if old @last_level == puzzle.id { free_play.id } else { old @last_level }
  claim @free_play_rhythm == old @free_play_rhythm and @differs_only_in(puzzle, old self)

  @puzzles.retain(id => id != puzzle.id)
  _ = @harbors.swap_remove(puzzle.id)
  _ = @cleared.swap_remove(puzzle.id)
  _ = @best_harbors.swap_remove(puzzle.id)
  _ = @fewest_pieces.swap_remove(score_key(puzzle, puzzle.rhythm))
  if @last_level == puzzle.id { @last_level = free_play.id }
}

pub fn Progress.harbor_in(self, level: Level) -> Harbor {
  claim is_built_in(result, level)

  // A harbor that was built in this level comes back whole, with its pieces in the same order.
  claim every built: Harbor {
    if is_built_in(built, level) and @harbors.get(level.id) == built.placed { result == built }
  }

  rebuilt(level, @harbors.get(level.id) else level.head_start)
}

pub fn Progress.draft_in(self, level: Level) -> Draft {
  claim result.harbor == @harbor_in(level)

  // What Start over took away comes back whole and in order, but never in place of other pieces.
  claim every built: Harbor {
    if is_built_in(built, level) and @cleared.get(level.id) == built.placed {
      not result.harbor.placed.is_empty() or result.cleared == built
    }
  }

  claim if result.cleared is some(before) {
    result.harbor.placed.is_empty() and is_built_in(before, level)
  }

  harbor = @harbor_in(level)
  if harbor.placed.is_empty() and @cleared.get(level.id) is some(pieces) {
    Draft { harbor, cleared: rebuilt(level, pieces) }
  } else {
    Draft { harbor }
  }
}

// Saved pieces are placed again one by one, so any that break the rules are left out.
fn rebuilt(level: Level, pieces: [Piece]) -> Harbor {
  claim is_built_in(result, level)
  claim every built: Harbor {
    if is_built_in(built, level) and pieces == built.placed { result == built }
  }

  Harbor(level.fixtures, level.toy_box).with_pieces(pieces)
}

pub spec fn is_built_in(harbor: Harbor, level: Level) -> Bool {
  harbor.fixtures == Harbor(level.fixtures, level.toy_box).fixtures
    and harbor.toy_box == level.toy_box
}

pub fn Progress.medal_in(self, level: Level) -> Medal {
  claim (result != :unsolved) == any rhythm: Rhythm { @best_in(level, rhythm) is not none }

  bests = Rhythm.all.filter_map(rhythm => @best_in(level, rhythm))
  medal_for(level, bests.min() else return :unsolved)
}

pub fn medal_for(level: Level, pieces_used: Int) -> Medal {
  if level.par is some(par) and pieces_used <= par { :gold } else { :solved }
}
