import ./harbor { ToyBox }
import ./pieces { line_of, one }

fn new_bench() -> Workbench {
  Workbench(Harbor([one(:sponge, 10, 2)], ToyBox { quays: 5, sponges: 3, tug_jetties: 2 }))
}

fn at(x: Int, y: Int) -> Point { Point { x, y } }

test "a drag lays a wall past what's in its way, until the blocks run out" {
  var bench = new_bench()
  expect bench.press(:build(:quay), at(10, 0), :west) is none
  bench.drag(at(10, 11))
  bench.release()
  expect bench.harbor.placed == line_of(:quay, (10, 0), (10, 1)) + line_of(:quay, (10, 3), (10, 5))
  bench.undo()
  expect bench.harbor.placed.is_empty() and not bench.can_undo()
  bench.redo()
  expect bench.harbor.placed.size == 5
}

test "a drag sets out from the very place that was pressed" {
  (part_x, corner) = each((0, one(:quay, 12, 1)), (14, one(:quay, 13, 0)))
  var bench = new_bench()
  _ = bench.press(:build(:quay), Point { x: 12, y: 0, part_x }, :west)
  bench.drag(at(13, 1))
  expect bench.harbor.placed == [one(:quay, 12, 0), corner, one(:quay, 13, 1)]
}

test "undoing in the middle of a drag ends it" {
  var bench = new_bench()
  _ = bench.press(:build(:quay), at(12, 0), :west)
  bench.undo()
  bench.drag(at(12, 3))
  bench.release()
  expect bench.harbor.placed.is_empty() and bench.can_redo()
}

test "a press that changes nothing leaves nothing to undo" {
  var bench = new_bench()
  expect bench.press(:lift, at(10, 2), :west) == :stuck_down
  expect bench.press(:build(:quay), at(10, 2), :west) is none
  bench.start_over()
  expect not bench.can_undo()
}

test "a jetty turns to fit, is placed once in a drag, and turns again when it's pressed" {
  var bench = new_bench()
  _ = bench.press(:build(:tug_jetty), at(15, 0), :north)
  bench.drag(at(20, 8))
  expect bench.harbor.placed == [one(:tug_jetty, 15, 0, :east)]
  _ = bench.press(:build(:tug_jetty), at(16, 1), :north)
  expect bench.harbor.placed == [one(:tug_jetty, 15, 0, :south)]
}

test "a jetty with no room to turn stays as it is" {
  var bench = new_bench()
  _ = bench.press(:build(:tug_jetty), at(23, 0), :west)
  expect bench.press(:build(:tug_jetty), at(23, 0), :west) == :no_room
  expect bench.harbor.placed == [one(:tug_jetty, 23, 0, :west)]
}

type NearBath = Int where -3 <= it <= 26

type Move =
  | press(Tool, Tile, Direction)
  | drag(NearBath, NearBath)
  | release
  | undo
  | redo
  | start_over

test "whatever is done, undo goes all the way back" (moves: List<Move>) {
  var bench = new_bench()
  for move in moves {
    match move {
      :press(tool, tile, facing) => _ = bench.press(tool, tile.middle(), facing)
      :drag(x, y) => bench.drag(at(x, y))
      :release => bench.release()
      :undo => bench.undo()
      :redo => bench.redo()
      :start_over => bench.start_over()
    }
  }

  for _ in moves { bench.undo() }
  expect bench.harbor == new_bench().harbor
}
