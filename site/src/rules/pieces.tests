expect one(:quay, 9, 4).berth() is none
expect one(:dinghy_jetty, 9, 4, :south).berth() == Area { x: 9, y: 5, width: 1, height: 1 }
expect one(:tug_jetty, 9, 4, :east).berth() == Area { x: 10, y: 4, width: 2, height: 2 }
expect one(:tug_jetty, 9, 4, :north).berth() == Area { x: 9, y: 2, width: 2, height: 2 }
expect one(:ferry_jetty, 12, 4, :west).berth() == Area { x: 9, y: 3, width: 3, height: 3 }
expect one(:ferry_jetty, 12, 4, :west).body() == Area { x: 12, y: 3, width: 1, height: 3 }

test "a footprint is just the body and the berth, which share no tile" (piece: Piece) {
  expect piece.body().has(piece.tile)
  for tile in grid.all_tiles() {
    is_body = piece.body().has(tile)
    is_berth = piece.berth() is some(berth) and berth.has(tile)
    expect piece.footprint().has(tile) == (is_body or is_berth)
    expect not (is_body and is_berth)
  }
}
