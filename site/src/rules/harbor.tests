import ./pieces { one }

const small_box = ToyBox {
  quays: 2,
  sponges: 1,
  dinghy_jetties: 1,
  tug_jetties: 1,
  ferry_jetties: 1,
}

test "each refusal has its reason" {
  var harbor = Harbor([one(:tug_jetty, 12, 4, :east)], small_box)
  expect harbor.place(one(:quay, 6, 0)) == :too_near_bather
  expect harbor.place(one(:dinghy_jetty, 7, 0, :west)) == :too_near_bather
  expect harbor.place(one(:dinghy_jetty, 7, 0, :north)) == :over_the_side
  expect harbor.place(one(:quay, 12, 5)) == :no_room
  expect harbor.place(one(:quay, 14, 5)) == :no_room
  expect harbor.place(one(:sponge, 7, 0)) is none
  expect harbor.place(one(:sponge, 23, 11)) == :none_left
  expect harbor.placed == [one(:sponge, 7, 0)]
}

test "a lifted piece goes back in the toy box, and a fixture stays put" {
  var harbor = Harbor([one(:quay, 9, 9)], small_box)
  _ = harbor.place(one(:ferry_jetty, 12, 4, :east))
  expect harbor.left(:ferry_jetty) == 0 and harbor.left(:quay) == 2
  expect harbor.lift(Tile { x: 9, y: 9 }) is none
  expect harbor.lift(Tile { x: 15, y: 5 }) == one(:ferry_jetty, 12, 4, :east)
  expect harbor.left(:ferry_jetty) == 1 and harbor.pieces() == [one(:quay, 9, 9)]
}

test "a berth is water, and its jetty is a deck" {
  ground = Harbor(
    [one(:quay, 8, 0), one(:sponge, 9, 0), one(:dinghy_jetty, 10, 0, :east)],
    small_box,
  ).ground()
  expect [8, 9, 10, 11].map(x => ground.at(Tile { x, y: 0 })) == [:quay, :sponge, :deck, :water]
}

type Move = place(Piece) | lift(Tile)

test "no tile ever belongs to two pieces" (fixtures: List<Piece>, moves: List<Move>) {
  var harbor = Harbor(fixtures, small_box)
  for move in moves {
    match move {
      :place(piece) => _ = harbor.place(piece)
      :lift(tile) => _ = harbor.lift(tile)
    }
  }

  all = harbor.pieces()
  for tile in grid.all_tiles() { expect all.count(piece => piece.footprint().has(tile)) <= 1 }
}
