// What's kept between visits. Levels are named by their ids, and so are puzzles. This file saves
// and reads back the harbor and the best in each, and its parts have the rest.
import json { Json }
import ./design { can_be_sent_back }
import ./harbor { Harbor }
import ./levels { Level, free_play, levels }
import ./pieces { Piece }
import ./puzzle { Playable, Puzzle }
import ./rhythm { Rhythm }
import ./verdict { Verdict, judge }
import ./winning { is_built_in, pleases_everyone }
import ./workbench { Draft }

part progress/beat_that, progress/medals, progress/older_saves, progress/puzzles

pub data Progress {
  // The level or puzzle that a reload goes to. All the tabs share it.
  last_level: Text = "",

  free_play_rhythm: Rhythm = :steady,
  harbors: Map<Text, List<Piece>> = Map(),

  // The best scores, each under its `score_key`.
  fewest_pieces: Map<Text, Int> = Map(),

  // The pieces that Start over took away, in each level where that was the last change.
  cleared: Map<Text, List<Piece>> = Map(),

  // The puzzles that were opened here, the latest added first. Each one's id is its whole code.
  puzzles: List<Text> = [],

  // The pieces that earned the best, in each puzzle where that's under par.
  best_harbors: Map<Text, List<Piece>> = Map(),
}

pub Progress is Json

// A level's own rhythm goes by its id alone. So a save from when free play had just one best counts
// that as Steady's.
fn score_key(level: Level, rhythm: Rhythm) -> Text {
  if rhythm == level.rhythm { level.id } else { "{level.id}/{rhythm.name}" }
}

// No two levels or rhythms share a best.
pub proof fn scores_are_kept_apart(first: Level, second: Level, a: Rhythm, b: Rhythm) {
  require levels.has(first), levels.has(second)
  claim (score_key(first, a) == score_key(second, b)) == (first == second and a == b)
}

// Every level, free play and every other puzzle has the harbor and the best that it had before, and
// whatever Start over took from it.
spec fn Progress.differs_only_in(self, puzzle: Level, before: Progress) -> Bool {
  (every level in levels {
    every rhythm: Rhythm { @agrees_on(level, rhythm, before) }
  })
    and every other: Level {
      if other.is_puzzle() and other.id != puzzle.id { @agrees_on(other, other.rhythm, before) }
    }
}

spec fn Progress.agrees_on(self, level: Level, rhythm: Rhythm, other: Progress) -> Bool {
  @harbors.get(level.id) == other.harbors.get(level.id)
    and @cleared.get(level.id) == other.cleared.get(level.id)
    and @best_in(level, rhythm) == other.best_in(level, rhythm)
    and @best_harbors.get(level.id) == other.best_harbors.get(level.id)
}

pub fn Progress.best_in(self, level: Level, rhythm: Rhythm) -> Int? {
  @fewest_pieces.get(score_key(level, rhythm))
}

// Saves a level as it stands after a move, with any best that it has earned.
pub fn Progress.keep(edit self, level: Level, rhythm: Rhythm, verdict: Verdict, cleared: Harbor?) {
  proved require verdict == judge(verdict.harbor, rhythm, level.guests)
  proved require not @has_forgotten(level)

  // The harbor that's saved is the one that was judged, and it's the only one that can earn a
  // score.
  spec pieces = verdict.harbor.placed
  claim @harbors.get(level.id) == pieces and @last_level == level.id
  claim @cleared.get(level.id) == cleared?.placed
  claim if verdict.is_everyone_happy() {
    @best_in(level, rhythm) == min(pieces.size, old @best_in(level, rhythm) else pieces.size)
  } else {
    identical(@fewest_pieces, old @fewest_pieces)
  }

  // No other rhythm or level gets a score from it.
  claim every other: Rhythm {
    other == rhythm or @best_in(level, other) == old @best_in(level, other)
  }

  claim every name: Text {
    name == score_key(level, rhythm) or @fewest_pieces.get(name) == old @fewest_pieces.get(name)
  }

  // A best score is never lost or made worse, and nothing of another level's changes.
  claim every id, fewest in old @fewest_pieces {
    @fewest_pieces.get(id) is some(now) and now <= fewest
  }

  claim @free_play_rhythm == old @free_play_rhythm and @puzzles == old @puzzles
  claim every id: Text {
    id == level.id
      or (@harbors.get(id) == old @harbors.get(id) and @cleared.get(id) == old @cleared.get(id))
  }

  claim if level.is_puzzle() and rhythm == level.rhythm { @differs_only_in(level, old self) }

  // A best under par has a harbor set aside, which no move loses unless it earns a better one.
  claim if rhythm == level.rhythm and @is_best(verdict.harbor, level) {
    @best_harbors.get(level.id)?.size == pieces.size
  }

  claim if old @has_best_aside(level) and @best_under_par(level) == old @best_under_par(level) {
    @best_harbors.get(level.id) == old @best_harbors.get(level.id)
  }

  @rescue_older_best(level)
  @last_level = level.id
  @harbors[level.id] = verdict.harbor.placed
  if cleared is some(harbor) {
    @cleared[level.id] = harbor.placed
  } else {
    _ = @cleared.swap_remove(level.id)
  }

  used = verdict.harbor.placed.size
  if verdict.is_everyone_happy() {
    @fewest_pieces[score_key(level, rhythm)] = min(used, @best_in(level, rhythm) else used)

    // The first harbor to earn a best stays, so that a best is always sent back as the same puzzle.
    if @best_under_par(level) == used and not @has_best_aside(level) {
      @best_harbors[level.id] = verdict.harbor.placed
    }
  }

  prove every other: Level {
    every pace: Rhythm {
      if other.id != level.id and score_key(other, pace) != score_key(level, rhythm) {
        @agrees_on(other, pace, old self)
      }
    }
  }
}

pub fn Progress.harbor_in(self, level: Level) -> Harbor {
  claim is_built_in(result, level)

  // A harbor that was built in this level comes back whole, with its pieces in the same order.
  claim every built: Harbor {
    if is_built_in(built, level) and @harbors.get(level.id) == built.placed { result == built }
  }

  rebuilt(level, @harbors.get(level.id) else level.head_start)
}

pub fn Progress.draft_in(self, level: Level) -> Draft {
  claim result.harbor == @harbor_in(level)

  // What Start over took away comes back whole and in order, but never in place of other pieces.
  claim every built: Harbor {
    if is_built_in(built, level) and @cleared.get(level.id) == built.placed {
      not result.harbor.placed.is_empty() or result.cleared == built
    }
  }

  claim if result.cleared is some(before) {
    result.harbor.placed.is_empty() and is_built_in(before, level)
  }

  harbor = @harbor_in(level)
  if harbor.placed.is_empty() and @cleared.get(level.id) is some(pieces) {
    Draft { harbor, cleared: rebuilt(level, pieces) }
  } else {
    Draft { harbor }
  }
}

// Saved pieces are placed again one by one, so any that break the rules are left out.
fn rebuilt(level: Level, pieces: [Piece]) -> Harbor {
  claim is_built_in(result, level)
  claim every built: Harbor {
    if is_built_in(built, level) and pieces == built.placed { result == built }
  }

  Harbor(level.fixtures, level.toy_box).with_pieces(pieces)
}
