// Rotations in floating point, as a textbook has them. The tests judge the fixed-point code by
// these, so they share nothing with it.

pub type Quaternion = [F64; 4]

pub const unrotated: Quaternion = [1.0, 0.0, 0.0, 0.0]

// Returns an orientation after a turn about its own axes, which is given as a vector in degrees.
pub fn turned(from: Quaternion, degrees: [F64; 3]) -> Quaternion {
  [x, y, z] = degrees
  length = (x * x + y * y + z * z).sqrt()
  if length == 0.0 { return from }
  half = length.to_radians() / 2.0
  scale = half.sin() / length
  product(from, [half.cos(), x * scale, y * scale, z * scale])
}

pub fn degrees_between(a: Quaternion, b: Quaternion) -> F64 {
  [w, x, y, z] = product([a[0], -a[1], -a[2], -a[3]], b)
  (2.0 * (x * x + y * y + z * z).sqrt().atan2(w.abs())).to_degrees()
}

pub fn length(q: Quaternion) -> F64 { q.sum(part => part * part).sqrt() }

fn product(a: Quaternion, b: Quaternion) -> Quaternion {
  [
    a[0] * b[0] - a[1] * b[1] - a[2] * b[2] - a[3] * b[3],
    a[0] * b[1] + a[1] * b[0] + a[2] * b[3] - a[3] * b[2],
    a[0] * b[2] + a[2] * b[0] + a[3] * b[1] - a[1] * b[3],
    a[0] * b[3] + a[3] * b[0] + a[1] * b[2] - a[2] * b[1],
  ]
}

pub type Vector = [F64; 3]

// Returns the shoe's pitch and roll in one orientation, given another in which it lay flat.
pub fn tilt(forward: Vector, up: Vector, now: Quaternion, flat: Quaternion) -> (F64, F64) {
  z = unit(up)
  along = dot(forward, z)
  x = unit([forward[0] - along * z[0], forward[1] - along * z[1], forward[2] - along * z[2]])
  [_, y0, y1, y2] = product([0.0, z[0], z[1], z[2]], [0.0, x[0], x[1], x[2]])

  back = product(inverse(now), flat)
  [_, v0, v1, v2] = product(product(back, [0.0, z[0], z[1], z[2]]), inverse(back))
  vertical = unit([v0, v1, v2])

  // Rounding can take the sine just past 1.
  sine = dot(vertical, [y0, y1, y2]).clamp(-1.0, 1.0)
  (dot(vertical, x).atan2(dot(vertical, z)).to_degrees(), sine.asin().to_degrees())
}

// The difference between two angles, the short way round the circle.
pub fn degrees_apart(a: F64, b: F64) -> F64 { ((a - b + 180.0).floor_mod(360.0) - 180.0).abs() }

fn inverse(q: Quaternion) -> Quaternion { [q[0], -q[1], -q[2], -q[3]] }

fn dot(a: Vector, b: Vector) -> F64 { a[0] * b[0] + a[1] * b[1] + a[2] * b[2] }

fn unit(v: Vector) -> Vector {
  size = dot(v, v).sqrt()
  [v[0] / size, v[1] / size, v[2] / size]
}
