expect Tile.at(24, 0) is none and Tile.at(0, -1) is none
expect Tile { x: 23, y: 4 }.next(:east) is none
expect Tile { x: 23, y: 4 }.next(:north) == Tile { x: 23, y: 3 }

test "a line joins its ends by the fewest steps, and none is diagonal" (from: Tile, to: Tile) {
  line = line_between(Point { x: from.x, y: from.y }, Point { x: to.x, y: to.y })
  expect line.first() == from and line.last() == to
  expect line.size == from.steps_to(to) + 1
  for i in 1..line.size { expect line[i - 1].steps_to(line[i]) == 1 }
}

test "a slanting line keeps its slant as it crosses the side of the bath" {
  line = line_between(Point { x: 8, y: -4 }, Point { x: 14, y: 2 })
  expect line.map(tile => (tile.x, tile.y))
    == [(11, 0), (12, 0), (12, 1), (13, 1), (13, 2), (14, 2)]
}

test "a line between any two places has just the tiles that it crosses" (
  from: Tile,
  to: Tile,
  start: (Part, Part),
  end: (Part, Part),
) {
  line = line_between(
    Point { x: from.x, y: from.y, part_x: start.0, part_y: start.1 },
    Point { x: to.x, y: to.y, part_x: end.0, part_y: end.1 },
  )
  expect line.first() == from and line.last() == to and line.size == from.steps_to(to) + 1
  for i in 1..line.size { expect line[i - 1].steps_to(line[i]) == 1 }

  // In thirtieths of a tile. A line meets a tile unless all four corners are on one side of it.
  (x, y) = (30 * from.x + 2 * start.0 + 1, 30 * from.y + 2 * start.1 + 1)
  (dx, dy) = (30 * to.x + 2 * end.0 + 1 - x, 30 * to.y + 2 * end.1 + 1 - y)
  for tile in line {
    sides = [(0, 0), (0, 30), (30, 0), (30, 30)].map(
      ((right, low)) => (30 * tile.x + right - x) * dy - (30 * tile.y + low - y) * dx
    )
    expect sides.any(side => side <= 0) and sides.any(side => side >= 0)
  }
}

test "setting a tile changes no other" (changed: Tile) {
  var grid = Grid.of(tile => tile.x * 100 + tile.y)
  grid.set(changed, -1)
  for tile in all_tiles() {
    expect grid.at(tile) == if tile == changed { -1 } else { tile.x * 100 + tile.y }
  }
}
