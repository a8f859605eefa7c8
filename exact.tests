// Rotations in whole numbers with 128 bits after the point. They're slow, but they can measure the
// package's rounding, which is too fine for floats to see. They share nothing with its code.

import big { Integer }

const bits = 128

pub data Quaternion { w: Integer, x: Integer, y: Integer, z: Integer }

// `parts` are w, x, y and z, with 60 bits after the point.
pub fn quaternion(parts: [Int; 4]) -> Quaternion {
  [w, x, y, z] = parts
  Quaternion { w: widened(w), x: widened(x), y: widened(y), z: widened(z) }
}

// Returns the rotation by twice `unit` times the length of `counts`, about that vector.
pub fn turn(counts: [Int; 3], unit: Integer) -> Quaternion {
  (x, y, z) = (unit.mul_int(counts[0]), unit.mul_int(counts[1]), unit.mul_int(counts[2]))
  square = times(x, x).add(times(y, y)).add(times(z, z))
  var cosine = Integer.from_int(0), sinc = Integer.from_int(0), term = widened(1 << 60)
  for n in 1..40 by 2 {
    cosine = cosine.add(term)
    sinc = sinc.add(divide(term, Integer.from_int(n)))
    term = divide(times(term, square), Integer.from_int(-n * (n + 1)))
  }

  Quaternion { w: cosine, x: times(x, sinc), y: times(y, sinc), z: times(z, sinc) }
}

pub fn product(a: Quaternion, b: Quaternion) -> Quaternion {
  Quaternion {
    w: times(a.w, b.w).sub(times(a.x, b.x)).sub(times(a.y, b.y)).sub(times(a.z, b.z)),
    x: times(a.w, b.x).add(times(a.x, b.w)).add(times(a.y, b.z)).sub(times(a.z, b.y)),
    y: times(a.w, b.y).add(times(a.y, b.w)).add(times(a.z, b.x)).sub(times(a.x, b.z)),
    z: times(a.w, b.z).add(times(a.z, b.w)).add(times(a.x, b.y)).sub(times(a.y, b.x)),
  }
}

// Returns the chord between two orientations that are close, in units of 2^-60. Their lengths don't
// come into it.
pub fn chord_between(a: Quaternion, b: Quaternion) -> F64 {
  between = product(Quaternion { w: a.w, x: a.x.neg(), y: a.y.neg(), z: a.z.neg() }, b)
  [x, y, z] = [in_units(between.x), in_units(between.y), in_units(between.z)]
  (x * x + y * y + z * z).sqrt()
}

fn in_units(number: Integer) -> F64 {
  number.divide_to_float(widened(1)) else panic("the number is too large")
}

fn times(a: Integer, b: Integer) -> Integer { a.mul(b).shr(bits) }

// Returns half of one count's angle, in radians.
pub fn half_angle_per_count(degrees_per_second: F64, samples_per_second: F64) -> Integer {
  pi = Integer.parse_decimal("314159265358979323846264338327950288419716939937510")
    else panic("π is mistyped")

  above = pi.mul(whole(degrees_per_second)).shl(bits)
  below = Integer.from_int(10).pow(50).mul_int(360).mul(whole(samples_per_second))
  divide(above, below)
}

// Returns a number that has 60 bits after the point, with 128.
pub fn widened(number: Int) -> Integer { Integer.from_int(number).shl(bits - 60) }

// Any float is a whole number of 2^-1200.
fn whole(number: F64) -> Integer {
  (fraction, exponent) = number.frexp()
  digits = Integer.from_float(fraction * F64(1 << 60)) else panic("the number isn't finite")
  digits.shl(1140 + exponent)
}

fn divide(above: Integer, below: Integer) -> Integer {
  (above.div_rem_truncated(below) else panic("the divisor is 0")).quotient
}
