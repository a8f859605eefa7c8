// How the sensor sits on the shoe, and the foot's pitch and roll that follow from that.

import ./rotation { Orientation }

// These are in degrees from lying flat. Pitch is from -180 to 180, and positive with the toe
// raised. Roll is from -90 to 90, and positive with the left edge raised.
pub data Tilt { pitch: F64, roll: F64 }

type Vector = [F64; 3]

// A vector of length 1, along the sensor's axes.
pub type Direction { parts: Vector }

// Returns none if the vector is zero, or isn't finite.
pub fn Direction.of_vector(vector: [F64; 3]) -> Direction? {
  [x, y, z] = vector
  if not (x.is_finite() and y.is_finite() and z.is_finite()) { return none }
  largest = max(x.abs(), max(y.abs(), z.abs()))
  if largest == 0.0 { return none }

  // Without this, the squares of very large or very small parts would be out of a float's range.
  scaled = divided(vector, largest)
  Direction { parts: divided(scaled, length(scaled)) }
}

// The shoe's three directions, which have length 1 and are square to each other.
pub type Mounting { forward: Vector, left: Vector, up: Vector }

// This is 10 degrees, less enough that rounding doesn't refuse exactly 10.
const min_degrees_from_parallel = 10.0 - 5e-13

// Squares `forward` to `up`. Returns none if they're too near to parallel or opposite.
pub fn Mounting.of_directions(forward: Direction, up: Direction) -> Mounting? {
  across = cross(up.parts, forward.parts)
  sine = length(across)
  if sine < min_degrees_from_parallel.to_radians().sin() { return none }
  left = divided(across, sine)
  Mounting { forward: cross(left, up.parts), left, up: up.parts }
}

// Returns the shoe's tilt in one orientation, given another in which it lay flat.
pub fn Mounting.tilt(self, orientation: Orientation, flat: Orientation) -> Tilt {
  vertical = rotated(@up, flat)
  forward = dot(vertical, rotated(@forward, orientation))
  left = dot(vertical, rotated(@left, orientation))
  up = dot(vertical, rotated(@up, orientation))

  // The roll is asin(left), but near 90 degrees that would magnify the rounding in a header, and
  // could give a not-a-number.
  Tilt { pitch: forward.atan2(up).to_degrees(), roll: left.atan2(forward.hypot(up)).to_degrees() }
}

// If the quaternion's length isn't quite 1, that changes the result's length and not its direction.
fn rotated(vector: Vector, orientation: Orientation) -> Vector {
  [w, x, y, z] = orientation.quaternion()
  axis = [x, y, z]
  (kept, along, around) = (w * w - dot(axis, axis), 2.0 * dot(axis, vector), cross(axis, vector))

  var turned = vector
  for i in 0..3 {
    turned[i] = kept * vector[i] + along * axis[i] + 2.0 * w * around[i]
  }

  turned
}

fn dot(a: Vector, b: Vector) -> F64 { a[0] * b[0] + a[1] * b[1] + a[2] * b[2] }

fn cross(a: Vector, b: Vector) -> Vector {
  [a[1] * b[2] - a[2] * b[1], a[2] * b[0] - a[0] * b[2], a[0] * b[1] - a[1] * b[0]]
}

fn length(vector: Vector) -> F64 { dot(vector, vector).sqrt() }

fn divided(vector: Vector, divisor: F64) -> Vector {
  [vector[0] / divisor, vector[1] / divisor, vector[2] / divisor]
}
