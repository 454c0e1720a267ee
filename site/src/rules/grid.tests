expect Tile.at(24, 0) is none and Tile.at(0, -1) is none
expect Tile { x: 23, y: 4 }.next(:east) is none
expect Tile { x: 23, y: 4 }.next(:north) == Tile { x: 23, y: 3 }

test "a line joins its ends by the fewest steps, and none is diagonal" (from: Tile, to: Tile) {
  line = line_between(from, to)
  expect line.first() == from and line.last() == to
  expect line.size == from.steps_to(to) + 1
  for i in 1..line.size { expect line[i - 1].steps_to(line[i]) == 1 }
}

test "setting a tile changes no other" (changed: Tile) {
  var grid = Grid.of(tile => tile.x * 100 + tile.y)
  grid.set(changed, -1)
  for tile in all_tiles() {
    expect grid.at(tile) == if tile == changed { -1 } else { tile.x * 100 + tile.y }
  }
}
