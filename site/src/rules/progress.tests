import ./design { mind_the_gap, narrower_gap }
import ./grid { Point }
import ./guests { pip }
import ./harbor { ToyBox }
import ./pieces { one }
import ./puzzle { Puzzle }
import ./verdict { judge, settle }
import ./workbench { Tool, Workbench }

const marina = Level {
  id: "marina",
  title: "Marina",
  brief: "",
  toy_box: ToyBox { quays: 3, dinghy_jetties: 4 },
  guests: [pip],
  par: 2,
}

fn click(edit bench: Workbench, tool: Tool, x: Int, y: Int) {
  expect bench.press(tool, Point { x, y }, :west) is none
  bench.release()
}

fn reloaded(harbor: Harbor, level: Level) -> Harbor {
  var progress = Progress {}
  progress.keep(level, level.rhythm, settle(harbor, grid.Grid.filled(0), []), none)
  json.decode<Progress>(json.encode(progress)).harbor_in(level)
}

// On flat water every berth ties, so this gives the berths in the order that a tie takes them.
fn tie_order(harbor: Harbor) -> List<(Int, Int)> {
  stays = settle(harbor, grid.Grid.filled(0), [pip, pip, pip, pip]).stays
  stays.filter_map(stay => if stay.outcome is :settled(area, _) { (area.x, area.y) } else { none })
}

test "a tie goes to the jetty that has been in its place longest, however it got there" {
  level = Level { ..marina, fixtures: [one(:dinghy_jetty, 16, 6)] }
  var bench = Workbench(Progress {}.harbor_in(level))
  for (x, y) in [(20, 9), (10, 2), (14, 11)] { click(edit bench, :build(:dinghy_jetty), x, y) }
  as_built: List<(Int, Int)> = [(15, 6), (19, 9), (9, 2), (13, 11)]
  expect tie_order(bench.harbor) == as_built
  expect tie_order(reloaded(bench.harbor, level)) == as_built

  // Lifting one leaves the others in order, and putting it back makes it the newest.
  click(edit bench, :lift, 20, 9)
  expect tie_order(bench.harbor) == [(15, 6), (9, 2), (13, 11)]
  click(edit bench, :build(:dinghy_jetty), 20, 9)
  expect tie_order(bench.harbor) == [(15, 6), (9, 2), (13, 11), (19, 9)]

  // So does turning one.
  click(edit bench, :build(:dinghy_jetty), 10, 2)
  after_turn: List<(Int, Int)> = [(15, 6), (13, 11), (19, 9), (10, 1)]
  expect tie_order(bench.harbor) == after_turn
  expect tie_order(reloaded(bench.harbor, level)) == after_turn

  for _ in 0..3 { bench.undo() }
  expect tie_order(bench.harbor) == as_built
  for _ in 0..3 { bench.redo() }
  expect tie_order(bench.harbor) == after_turn
}

test "of two berths that mirror each other in real waves, a boat takes the older" {
  (older, newer) = each((2, 9), (9, 2))
  var bench = Workbench(Progress {}.harbor_in(marina))
  for y in [older, newer] { click(edit bench, :build(:dinghy_jetty), 15, y) }
  verdict = judge(reloaded(bench.harbor, marina), :steady, [pip])
  expect verdict.berths[0].waves == verdict.berths[1].waves > 0
  expect verdict.stays[0].outcome is :settled(area, _) and area.y == older
}

test "a harbor comes back from its saved text just as it was" (pieces: List<Piece>) {
  level = levels.levels[each(0..levels.levels.size)]
  var harbor = Harbor(level.fixtures, level.toy_box)
  for piece in pieces { _ = harbor.place(piece) }
  expect reloaded(harbor, level) == harbor
}

test "one Undo brings a cleared harbor back from its saved text" (pieces: List<Piece>) {
  level = levels.levels[each(0..levels.levels.size)]
  var harbor = Progress {}.harbor_in(level)
  for piece in pieces { _ = harbor.place(piece) }
  var bench = Workbench(harbor), progress = Progress {}
  bench.start_over()
  progress.keep(
    level,
    level.rhythm,
    settle(bench.harbor, grid.Grid.filled(0), []),
    bench.draft().cleared,
  )
  draft = json.decode<Progress>(json.encode(progress)).draft_in(level)
  bench = Workbench(draft.harbor, cleared: draft.cleared)
  expect bench.harbor.placed.is_empty()
  bench.undo()
  expect bench.harbor == harbor and not bench.can_undo()
}

fn puzzle_named(name: Str) -> Playable {
  Puzzle { name, design: mind_the_gap() }.playable() else panic("that puzzle is sound")
}

test "the list has the latest added first, and drops nothing to make room" {
  (first, second, third) = (puzzle_named("First"), puzzle_named("Second"), puzzle_named("Third"))
  others = List.filled_by(28, i => "puzzle-{i}")
  var progress = Progress { puzzles: others }
  for puzzle in [first, second, first, third] { progress.add_puzzle(puzzle) }
  expect progress.puzzles == [second.level.id, first.level.id] + others
  expect progress.has_room_for(first) and not progress.has_room_for(third)
  progress.remove_puzzle(second.level)
  progress.add_puzzle(third)
  expect progress.puzzles == [third.level.id, first.level.id] + others
}

test "removing a puzzle leaves the save as if it had never been opened" {
  solution = mind_the_gap().solution()
  verdict = judge(solution, :steady, mind_the_gap().guests)
  (kept, removed) = (puzzle_named("Kept"), puzzle_named("Removed"))
  var progress = Progress { last_level: "free-play" }
  progress.harbors["first-berth"] = [one(:quay, 9, 9)]
  progress.fewest_pieces["free-play/giddy"] = 59
  progress.add_puzzle(kept)
  progress.keep(kept.level, :steady, verdict, solution)
  before = Progress { ..progress, last_level: "free-play" }
  progress.add_puzzle(removed)
  progress.keep(removed.level, :steady, verdict, solution)
  keep_pieces(edit progress, removed.level, narrower_gap().answer)
  expect progress.medal_in(removed.level) == :gold and not progress.has_forgotten(removed.level)
  progress.remove_puzzle(removed.level)
  expect progress == before and progress.has_forgotten(removed.level)
}

fn keep_pieces(edit progress: Progress, level: Level, pieces: [Piece]) {
  if progress.has_forgotten(level) { return }
  progress.keep(
    level,
    level.rhythm,
    judge(rebuilt(level, pieces), level.rhythm, level.guests),
    none,
  )
}

test "the first harbor to earn a best under par is set aside, until a better one comes" {
  design = mind_the_gap(rhythm: :giddy)
  level = Puzzle { name: "Gap", design }.level()
  (four, three, two) = (design.answer, design.answer[1..], design.answer[2..])
  var progress = Progress { puzzles: [level.id] }
  keep_pieces(edit progress, level, four)
  expect progress.best_under_par(level) is none and progress.best_harbors.is_empty()
  keep_pieces(edit progress, level, three)
  for pieces in [three.reversed(), four, four[..2], four[..0]] {
    keep_pieces(edit progress, level, pieces)
    expect progress.best_under_par(level) == 3 and progress.best_harbor_in(level)?.placed == three
  }

  keep_pieces(edit progress, level, two)
  keep_pieces(edit progress, level, three)
  expect json.decode<Progress>(json.encode(progress)).best_harbor_in(level)?.placed == two
}

// A best of 3 in "Mind the gap", as it was saved before its harbor was set aside.
fn older_save(level: Level, harbor: [Piece]) -> Progress {
  var progress = Progress { puzzles: [level.id] }
  progress.fewest_pieces[level.id] = 3
  progress.harbors[level.id] = harbor
  progress
}

test "an older save's best harbor is found in the bath or just cleared, and outlasts the next move" {
  (level, three) = (puzzle_named("Gap").level, narrower_gap().answer)
  var progress = older_save(level, three)
  if each(false, true) {
    (progress.harbors[level.id], progress.cleared[level.id]) = ([], three)
  }

  expect progress.best_harbor_in(level)?.placed == three
  keep_pieces(edit progress, level, [one(:quay, 22, 4)])
  expect progress.best_harbor_in(level)?.placed == three
}

test "no other harbor stands in for an older save's best, until that's built again" {
  (level, four) = (puzzle_named("Gap").level, mind_the_gap().answer)
  var progress = older_save(level, each(four[..], four[..3], four[..0]))
  keep_pieces(edit progress, level, four)
  expect progress.best_under_par(level) == 3 and progress.best_harbor_in(level) is none
  keep_pieces(edit progress, level, four[1..])
  keep_pieces(edit progress, level, four)
  expect progress.best_harbor_in(level)?.placed == four[1..]
}
