import ./plain

fn half_angle(degrees: F64) -> HalfAngle {
  (degrees.to_radians() / 2.0 * F64(one)).to_int() else panic("the angle is too large")
}

fn turn(x: F64, y: F64, z: F64) -> Orientation {
  Orientation.of_turn(half_angle(x), half_angle(y), half_angle(z))
}

test "the order of turns matters" {
  about_x = turn(45.0, 0.0, 0.0).then(turn(45.0, 0.0, 0.0))
  about_y = turn(0.0, 30.0, 0.0).then(turn(0.0, 60.0, 0.0))
  expect plain.degrees_between(about_x.then(about_y).quaternion(), [0.5, 0.5, 0.5, 0.5]) < 1e-12
  expect plain.degrees_between(about_y.then(about_x).quaternion(), [0.5, 0.5, 0.5, -0.5]) < 1e-12
  expect (about_x.then(about_y).degrees_from(about_y.then(about_x)) - 120.0).abs() < 1e-12
}

// A full turn negates the quaternion, so it takes two to come back to the same one.
test "the angle between two orientations is the short way round, after any number of laps" {
  start = turn(20.0, -70.0, 45.0)
  var turned = start
  for tens in 1..=108 {
    turned = turned.then(turn(0.0, 0.0, 10.0))
    expected = F64(min(10 * tens % 360, 360 - 10 * tens % 360))
    expect (turned.degrees_from(start) - expected).abs() < 1e-9
    expect (start.degrees_from(turned) - expected).abs() < 1e-9
  }
}

test "the angle between two quaternions doesn't depend on their lengths" {
  longest = Orientation { w: 2 * one, x: 2 * one, y: 2 * one, z: 2 * one }
  expect longest.degrees_from(longest) == 0.0
  expect (longest.degrees_from(unrotated) - 120.0).abs() < 1e-12
}

type Shrink = Int where 0 <= it <= 12

test "turns of any size add up as they do in floating point" (turns: List<([i16; 3], Shrink)>) {
  var fixed = unrotated, float = plain.unrotated
  for (counts, shrink) in turns {
    unit = 71.6 / 32768.0 / F64(1 << shrink)
    (x, y, z) = (F64(counts[0]) * unit, F64(counts[1]) * unit, F64(counts[2]) * unit)
    fixed = fixed.then(turn(x, y, z))
    float = plain.turned(float, [x, y, z])
    expect plain.degrees_between(fixed.quaternion(), float) < 1e-10
    expect (plain.length(fixed.quaternion()) - 1.0).abs() < 1e-14
  }
}

// A turn that's repeated repeats its rounding, which is the worst case for drift.
test "rounding doesn't build up" {
  degrees = each(0.00006, 0.5, 4.13, 4.14, 45.0)
  step = turn(degrees, -degrees, degrees)
  var fixed = unrotated
  for _ in 0..100_000 { fixed = fixed.then(step) }

  total = degrees * 100_000.0
  expected = plain.turned(plain.unrotated, [total, -total, total])
  expect plain.degrees_between(fixed.quaternion(), expected) < 1e-8
  expect (plain.length(fixed.quaternion()) - 1.0).abs() < 1e-12
}

test "a chord stands for an angle, about any axis" {
  chord = half_angle(4.0 * 0.25.to_radians().sin().to_degrees())  // This is for 1 degree.
  start = turn(20.0, -70.0, 45.0)
  [x, y, z] = each([1.0, 0.0, 0.0], [0.0, -1.0, 0.0], [0.0, 0.0, 1.0], [0.6, 0.0, -0.8])
  expect start.is_within(chord, start.then(turn(0.999_999 * x, 0.999_999 * y, 0.999_999 * z)))
  expect not start.is_within(chord, start.then(turn(1.000_001 * x, 1.000_001 * y, 1.000_001 * z)))
}
