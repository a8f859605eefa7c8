// Rotations in floating point, as a textbook has them. The tests judge the fixed-point code by
// these, so they share nothing with it.

pub type Quaternion = [F64; 4]

pub const unrotated: Quaternion = [1.0, 0.0, 0.0, 0.0]

// Returns an orientation after a turn about its own axes, which is given as a vector in degrees.
pub fn turned(from: Quaternion, degrees: [F64; 3]) -> Quaternion {
  [x, y, z] = degrees
  length = (x * x + y * y + z * z).sqrt()
  if length == 0.0 { return from }
  half = length.to_radians() / 2.0
  scale = half.sin() / length
  product(from, [half.cos(), x * scale, y * scale, z * scale])
}

pub fn degrees_between(a: Quaternion, b: Quaternion) -> F64 {
  [w, x, y, z] = product([a[0], -a[1], -a[2], -a[3]], b)
  (2.0 * (x * x + y * y + z * z).sqrt().atan2(w.abs())).to_degrees()
}

pub fn length(q: Quaternion) -> F64 { q.sum(part => part * part).sqrt() }

fn product(a: Quaternion, b: Quaternion) -> Quaternion {
  [
    a[0] * b[0] - a[1] * b[1] - a[2] * b[2] - a[3] * b[3],
    a[0] * b[1] + a[1] * b[0] + a[2] * b[3] - a[3] * b[2],
    a[0] * b[2] + a[2] * b[0] + a[3] * b[1] - a[1] * b[3],
    a[0] * b[3] + a[3] * b[0] + a[1] * b[2] - a[2] * b[1],
  ]
}
