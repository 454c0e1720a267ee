import ./design { mind_the_gap }
import ./grid { Tile }
import ./guests { duchess, kai, luna, minnow, pip, tuck }
import ./levels { free_play }
import ./pieces { line_of, one }

fn port_of(pieces: [Piece]) -> Harbor { Harbor([], free_play.toy_box).with_pieces(pieces) }

fn sketch_of(pieces: [Piece]) -> Sketch {
  var sketch = Sketch()
  sketch.start_from(port_of(pieces), :steady)
  sketch
}

fn stroke(edit sketch: Sketch, path: [(Int, Int)]) {
  sketch.press(Point { x: path[0].0, y: path[0].1 })
  for (x, y) in path[1..] { sketch.drag(Point { x, y }) }
  sketch.release()
}

test "the answer keeps the harbor's order, and not the order in which it was loosened" {
  var sketch = sketch_of(free_play.head_start + [one(:dinghy_jetty, 20, 9)])
  expect sketch.design().answer.is_empty()
  stroke(edit sketch, [(20, 9)])
  stroke(edit sketch, [(13, 10), (13, 8)])
  expect sketch.design() == mind_the_gap()
}

test "a press switches a piece, and a drag sets those that it crosses to match the first" {
  wall = line_of(:quay, (10, 2), (10, 6))
  var sketch = sketch_of(wall)
  stroke(edit sketch, [(10, 4)])
  expect sketch.design().answer == [wall[2]]

  // This passes over a loose piece, and then back over its own work.
  stroke(edit sketch, [(10, 3), (10, 5), (10, 3)])
  expect sketch.design().answer == wall[1..4]

  // This starts on the water, meets a loose piece first, and goes over the rim.
  stroke(edit sketch, [(12, 4), (10, 4), (10, 14)])
  expect sketch.design().answer == [wall[1]]
  sketch.drag(Point { x: 10, y: 0 })
  expect sketch.design().answer == [wall[1]]
}

test "a drag along a jetty and through its berth switches it once" {
  var sketch = sketch_of([one(:tug_jetty, 14, 5, :east)])
  stroke(edit sketch, [(14, 5), (14, 6), (18, 6)])
  expect sketch.design().par() == 1
}

test "after rebuilding, only the pieces that didn't change are still loose" {
  (kept, swapped, turned) = (one(:quay, 10, 2), one(:quay, 10, 3), one(:dinghy_jetty, 10, 5))
  var sketch = sketch_of([kept, swapped, turned])
  stroke(edit sketch, [(10, 2), (10, 5)])
  sketch.invite(pip, false)
  changed = [one(:sponge, 10, 3), Piece { ..turned, facing: :east }]
  sketch.start_from(port_of(changed + [Piece { ..kept, facing: :north }]), :lazy)
  expect sketch.design() == Design {
    rhythm: :lazy,
    guests: [duchess, tuck, minnow, kai, luna],
    fixtures: changed,
    answer: [kept],
  }
}

test "guests choose in the order that they were invited" {
  var sketch = Sketch()
  for guest in whole_fleet { sketch.invite(guest, false) }
  for guest in [pip, tuck, duchess] { sketch.invite(guest, true) }
  expect sketch.design().guests == [pip, tuck, duchess]
}

test "whatever is pressed and dragged, the sketch is one that free play could make" (
  pieces: List<Piece>,
  strokes: List<(Tile, Tile)>,
) {
  harbor = port_of(free_play.head_start + pieces)
  var sketch = sketch_of(harbor.placed)
  for (from, to) in strokes { stroke(edit sketch, [(from.x, from.y), (to.x, to.y)]) }
  expect sketch.design().could_be_made() and sketch.design().solution().ground() == harbor.ground()
}
