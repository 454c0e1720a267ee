import ./harbor { Harbor, ToyBox }
import ./pieces { line_of }

fn run(edit water: Water, from: Int, to: Int) {
  for tick in from..to { water.step(:steady, tick) }
}

fn highest_east_of(water: Water, column: Int) -> F32 {
  var highest: F32 = 0.0
  for cell, height in water.heights {
    if tile_of(cell) is some(tile) and tile.x > column { highest = max(highest, height.abs()) }
  }

  highest
}

test "the first wave takes about four seconds to reach the taps" {
  var water = Water(Grid.filled(Ground.water))
  run(edit water, 0, 180)
  expect highest_east_of(water, 22) < 0.01
  run(edit water, 180, 250)
  expect highest_east_of(water, 22) > 10.0
}

test "waves that are walled in die away, while the bather goes on" {
  var water = Water(Grid.filled(Ground.water))
  run(edit water, 0, 400)
  water.reshape(Harbor(line_of(:quay, (15, 0), (15, 11)), ToyBox {}).ground())
  run(edit water, 400, 410)
  expect highest_east_of(water, 15) > 10.0
  run(edit water, 410, 3000)
  expect highest_east_of(water, 15) < 0.9
  expect 10.0 < highest_east_of(water, 3) < 100.0
}
