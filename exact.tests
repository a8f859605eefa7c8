// Rotations in whole numbers with 128 bits after the point. They're slow, but they can measure the
// package's rounding, which is too fine for floats to see. They share nothing with its code.

import big { Integer }

const bits = 128

pub data Quaternion { w: Integer, x: Integer, y: Integer, z: Integer }

// Returns half of one count's angle, in radians.
pub fn half_angle_per_count(degrees_per_second: F64, samples_per_second: F64) -> Integer {
  pi = Integer.parse_decimal("314159265358979323846264338327950288419716939937510")
    else panic("π is mistyped")

  above = pi.mul(whole(degrees_per_second)).shl(bits)
  below = Integer.from_int(10).pow(50).mul_int(360).mul(whole(samples_per_second))
  divide(above, below)
}

// Returns a number that has 60 bits after the point, with 128.
pub fn widened(number: Int) -> Integer { Integer.from_int(number).shl(bits - 60) }

// Any float is a whole number of 2^-1200.
fn whole(number: F64) -> Integer {
  (fraction, exponent) = number.frexp()
  digits = Integer.from_float(fraction * F64(1 << 60)) else panic("the number isn't finite")
  digits.shl(1140 + exponent)
}

fn divide(above: Integer, below: Integer) -> Integer {
  (above.div_rem_truncated(below) else panic("the divisor is 0")).quotient
}
