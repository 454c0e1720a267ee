import ./harbor { Harbor }
import ./verdict { Verdict, judge }

fn play(level: Level, pieces: [Piece]) -> Verdict {
  var harbor = Harbor(level.fixtures, level.toy_box)
  for piece in pieces { expect harbor.place(piece) is none }
  judge(harbor, level.rhythm, level.guests)
}

fn each_at(kind: pieces.Kind, places: [(Int, Int)]) -> List<Piece> {
  places.map(((x, y)) => one(kind, x, y))
}

// A way to make par in each level, in order.
pub const solutions: List<List<Piece>> = [
  line_of(:quay, (16, 8), (16, 10)),
  line_of(:sponge, (11, 5), (12, 5)),
  each_at(:quay, [(15, 7), (16, 3), (16, 4), (16, 8)])
    + [one(:sponge, 14, 7), one(:dinghy_jetty, 17, 3, :east), one(:tug_jetty, 21, 5, :south)],
  each_at(:quay, [(22, 7), (23, 6)]),
  each_at(:quay, [(15, 10), (16, 11)]) + [one(:sponge, 15, 9)],
  each_at(:quay, [(10, 10), (10, 11)])
    + each_at(:sponge, [(11, 10), (12, 7), (12, 8)])
    + [one(:dinghy_jetty, 14, 9, :south), one(:ferry_jetty, 16, 8, :south)],
  each_at(:quay, [(19, 0), (20, 1), (20, 4), (21, 2)])
    + [one(:dinghy_jetty, 21, 1, :north), one(:dinghy_jetty, 23, 1, :north)],
  each_at(:quay, [(7, 9), (7, 11), (8, 1), (8, 10), (9, 0), (17, 7)])
    + each_at(:sponge, [(9, 7), (12, 5), (17, 8), (18, 5)])
    + [one(:dinghy_jetty, 18, 4, :east), one(:dinghy_jetty, 20, 6, :south)]
    + [one(:tug_jetty, 10, 9, :east), one(:ferry_jetty, 22, 7, :north)],
]

expect Set.of(levels.map(level => level.id)).size == levels.size
expect levels.count(level => level.par is not none) == solutions.size

test "a level has room for all its fixtures, and doesn't start out solved" {
  level = levels[each(0..levels.size)]
  expect Harbor(level.fixtures, level.toy_box).fixtures == level.fixtures
  expect not play(level, level.head_start).is_everyone_happy()
}

test "every par can be made" {
  i = each(0..solutions.size)
  expect solutions[i].size <= (levels[i].par else 0)
  expect play(levels[i], solutions[i]).is_everyone_happy()
}

test "the innocent basin is three times as rough as no basin at all" {
  jetty_alone = Level {
    ..innocent_basin,
    fixtures: innocent_basin.fixtures.filter(piece => piece.kind != :quay),
  }

  expect play(innocent_basin, []).berths[0].waves >= play(jetty_alone, []).berths[0].waves * 3
}

test "the dinghy starts out in the tug's berth, as the brief says" {
  expect play(first_come, []).stays[1].outcome == :all_taken
}
