import ./plain

test "a change counts in steps of its coarseness" {
  change = Change { coarseness: 4, x: 1, y: -2, z: 0 }
  expect Turn { x: 1, y: 2, z: 3 }.changed(change) == Turn { x: 17, y: -30, z: 3 }
}

test "a change can't take a turn out of range" {
  fastest = Turn { x: 0, y: 0, z: max_axis }
  expect fastest.changed(Change { coarseness: 0, x: 0, y: 0, z: 1 }) is none
  expect still.changed(Change { coarseness: 30, x: i32.min_value(), y: 0, z: 0 }) is none
}

test "a turn's degrees and its rotation agree" (turn: Turn) {
  expected = plain.turned(plain.unrotated, turn.degrees())
  expect plain.degrees_between(turn.rotation().quaternion(), expected) < 1e-12
}
