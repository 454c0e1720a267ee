import ./harbor { Harbor, ToyBox }
import ./pieces { line_of }

const empty_bath = Grid.filled(Ground.water)

fn berth(x: Int, side: Int, waves: Int) -> Berth {
  Berth { area: Area { x, y: 4, width: side, height: side }, waves }
}

test "boats take the calmest berths in turn, and the last goes without" {
  berths = [berth(8, 1, 9), berth(10, 1, 2), berth(14, 1, 5)]
  expect moor(empty_bath, berths, [1, 1, 1, 1]) == [1, 2, 0, none]
}

test "a tie goes to the berth that was built first" {
  expect moor(empty_bath, [berth(14, 1, 3), berth(8, 1, 3)], [1, 1]) == [0, 1]
}

test "a small boat may take a large berth, but not the other way round" {
  expect moor(empty_bath, [berth(8, 1, 9), berth(14, 3, 2)], [1, 3]) == [1, none]
  expect moor(empty_bath, [berth(8, 1, 2), berth(14, 3, 9)], [3, 1]) == [1, 0]
}

test "a calm berth behind a narrow gap is left for a narrow boat" {
  wall = line_of(:quay, (12, 0), (12, 10))
  berths = [berth(8, 2, 30), berth(14, 2, 1)]
  expect moor(Harbor(wall, ToyBox {}).ground(), berths, [2, 1]) == [0, 1]
}

test "a berth is as rough as its roughest tile" {
  waves = Grid.of(tile => tile.x * 100 + tile.y)
  expect Berth.measure(Area { x: 8, y: 4, width: 2, height: 2 }, waves).waves == 905
}

expect moor(empty_bath, [], [1]) == [none]
expect moor(empty_bath, [berth(8, 1, 0)], []) == []
