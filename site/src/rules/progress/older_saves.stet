// A save from before Beat that has its bests, but not the harbors that earned them. Other older
// saves need no rescue: a field that they lack has a default, and `score_key` reads their bests.
part of progress

// Sets aside an older save's best harbor, before a move can replace it.
fn Progress.rescue_older_best(edit self, level: Level) {
  claim identical(self, Progress { ..old self, best_harbors: @best_harbors })
  claim every id: Text {
    id == level.id or @best_harbors.get(id) == old @best_harbors.get(id)
  }

  if @has_best_aside(level) { return }
  harbor = @best_harbor_in(level) else return
  @best_harbors[level.id] = harbor.placed
}
