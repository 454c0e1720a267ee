const mouse = Pointer { id: 1, is_finger: false }
const finger = Pointer { id: 2, is_finger: true }

test "a stroke shuts out every other pointer, until it ends" {
  (owner, other) = each((mouse, finger), (finger, mouse))
  var grip = Grip()
  grip.give_to(owner)
  expect not grip.ignores(owner, true) and grip.ignores(other, true)
  expect not grip.ignores(other, false)
}

test "a pinch stops only fingers, until one comes down by itself" {
  owner = each(mouse, finger)
  var grip = Grip()
  grip.give_to(owner)
  grip.add_finger(false)
  expect grip.is_lost_to_pinch() == (owner == finger)
  expect grip.ignores(finger, false) and not grip.ignores(mouse, false)
  grip.add_finger(true)
  expect not grip.is_lost_to_pinch() and not grip.ignores(finger, false)
}
