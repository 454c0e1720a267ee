// The list of the puzzles that were opened in this browser.
part of progress

pub const most_puzzles = 30

// Nothing is saved of a puzzle that has been removed.
pub fn Progress.has_forgotten(self, level: Level) -> Bool {
  level.is_puzzle() and not @puzzles.has(level.id)
}

pub fn Progress.has_room_for(self, puzzle: Playable) -> Bool {
  @puzzles.has(puzzle.level.id) or @puzzles.size < most_puzzles
}

pub fn Progress.add_puzzle(edit self, puzzle: Playable) {
  claim @puzzles
    == if old @puzzles.has(puzzle.level.id) or old @puzzles.size >= 30 {
      old @puzzles
    } else {
      [puzzle.level.id] + old @puzzles
    }

  claim identical(self, Progress { ..old self, puzzles: @puzzles })

  if @has_room_for(puzzle) and not @puzzles.has(puzzle.level.id) {
    @puzzles.insert(0, puzzle.level.id)
  }
}

pub fn Progress.remove_puzzle(edit self, puzzle: Level) {
  proved require puzzle.is_puzzle()
  claim @puzzles == (old @puzzles).filter(id => id != puzzle.id)
  claim not @harbors.has(puzzle.id) and not @cleared.has(puzzle.id)
  claim @best_in(puzzle, puzzle.rhythm) is none and not @best_harbors.has(puzzle.id)
  claim @last_level == if old @last_level == puzzle.id { free_play.id } else { old @last_level }
  claim @free_play_rhythm == old @free_play_rhythm and @differs_only_in(puzzle, old self)

  @puzzles.retain(id => id != puzzle.id)
  _ = @harbors.swap_remove(puzzle.id)
  _ = @cleared.swap_remove(puzzle.id)
  _ = @best_harbors.swap_remove(puzzle.id)
  _ = @fewest_pieces.swap_remove(score_key(puzzle, puzzle.rhythm))
  if @last_level == puzzle.id { @last_level = free_play.id }
}
