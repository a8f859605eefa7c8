// Orientations in fixed point, and the small turns that add up to them.
//
// An orientation is a quaternion of length 1 with 60 bits after the point. Each turn's rounding
// moves it by a few times 10^-18, and the encoder allows for that adding up.

part proofs/distances, proofs/lengths, proofs/series

pub const fraction_bits = 60
pub const one = 1 << fraction_bits

// The limit is 2 and not 1, since rounding can take a component just past 1.
pub type Component = Int where -2 * one <= it <= 2 * one

// The rotation that takes a vector from the sensor's axes to the axes that it had at the start.
pub data Orientation { w: Component, x: Component, y: Component, z: Component }

pub const unrotated = Orientation { w: one, x: 0, y: 0, z: 0 }

// How far the squared length is from 1, in the last of its 60 bits.
internal spec fn Orientation.slack(self) -> Int {
  opaque

  claim result >= 0

  @wide().slack()
}

// The most slack that one turn's rotation has, and the most that it adds to an orientation's.
pub const step_slack = 1 << 16
pub const slack_per_step = 1 << 17

// The most slack that's left once the length has been brought back to 1.
pub const fresh_slack = 1 << 21

// The proofs cover this much slack, which would take millions of steps.
pub const max_slack = 1 << 40

// One axis's share of half of a turn's angle, in radians, with 60 bits after the point.
pub type HalfAngle = Int where -max_half_angle <= it <= max_half_angle

// This is a turn of 71 degrees on each axis. Much beyond it, the powers of h² grow, and magnify the
// rounding in the series below.
pub const max_half_angle = one / 8 * 5

// The coefficients of cos(h) and of sin(h) / h, as series in h².
const cosine_series = alternating_series(0)
const sinc_series = alternating_series(1)

// Four terms after the first are exact to the last bit up to this h², a turn of about 7 degrees.
const small_square = one >> 8

// Returns 1/n!, -1/(n + 2)!, 1/(n + 4)! and so on, for an n of 0 or 1.
fn alternating_series(n: Int) -> [Int; 10] {
  require 0 <= n <= 1

  var terms = [one; 10]
  for i in 1..terms.size { terms[i] = -terms[i - 1] / ((2 * i + n - 1) * (2 * i + n)) }
  terms
}

// Returns the rotation about the vector (x, y, z) by twice its length.
internal inline fn Orientation.of_turn(x: HalfAngle, y: HalfAngle, z: HalfAngle) -> Orientation {
  claim result.slack() <= step_slack
  claim never panics

  square = rescale(i128(x) * x + i128(y) * y + i128(z) * z)
  (w, sinc) = if square <= small_square {
    (evaluate_small(cosine_series, square), evaluate_small(sinc_series, square))
  } else {
    (evaluate(cosine_series, square), evaluate(sinc_series, square))
  }

  proof {
    series_are_on_circle(square, w, sinc)
    turn_is_unit(x, y, z, square, w, sinc)
  }

  Orientation { w, x: multiply(x, sinc), y: multiply(y, sinc), z: multiply(z, sinc) }
}

// Returns this orientation after a further rotation about the sensor's own axes.
internal inline fn Orientation.then(self, next: Orientation) -> Orientation {
  proved require @slack() <= max_slack, next.slack() <= step_slack

  claim result.wide() == @wide().times(next.wide()).rescaled()
  claim result.slack() <= @slack() + slack_per_step
  claim never panics

  proof step_keeps_length(@wide(), next.wide())
  (w, x, y, z) = @times(next)
  Orientation { w: rescale(w), x: rescale(x), y: rescale(y), z: rescale(z) }
}

// The product of two quaternions, with 120 bits after the point.
inline fn Orientation.times(self, next: Orientation) -> (i128, i128, i128, i128) {
  (w, x, y, z) = (i128(@w), i128(@x), i128(@y), i128(@z))
  (
    w * next.w - x * next.x - y * next.y - z * next.z,
    w * next.x + x * next.w + y * next.z - z * next.y,
    w * next.y - x * next.z + y * next.w + z * next.x,
    w * next.z + x * next.y - y * next.x + z * next.w,
  )
}

// Whether the straight line between two quaternions is no longer than `chord`. Orientations that
// are an angle a apart have a chord of 2 sin(a / 4). A quaternion and its negation count as far
// apart, which suits two that start together and follow each other.
internal inline fn Orientation.is_within(self, chord: Component, other: Orientation) -> Bool {
  claim if chord >= 0 { result == @is_near(chord, other) }

  (w, x, y, z) = (@w - other.w, @x - other.x, @y - other.y, @z - other.z)
  i128(w) * w + i128(x) * x + i128(y) * y + i128(z) * z <= i128(chord) * chord
}

// The same, for claims.
internal spec fn Orientation.is_near(self, chord: Int, other: Orientation) -> Bool {
  opaque
  @wide().minus(other.wide()).is_no_longer(chord)
}

internal fn Orientation.negated(self) -> Orientation {
  Orientation { w: -@w, x: -@x, y: -@y, z: -@z }
}

// This is `one`, apart from rounding. One from a bad packet can be too large for an Int.
internal fn Orientation.squared_length(self) -> i128 {
  claim result == @wide().norm() >> fraction_bits
  claim ((result - one).abs() - @slack()).abs() <= 1

  (i128(@w) * @w + i128(@x) * @x + i128(@y) * @y + i128(@z) * @z) >> fraction_bits
}

// Brings a length that rounding has moved back to 1, by a step of Newton's method.
internal fn Orientation.normalized(self) -> Orientation {
  proved require @slack() <= max_slack

  claim result.slack() <= fresh_slack
  claim result.is_near(2 * @slack() + 16, self) by { scaling_stays_near(self, result) }
  claim never panics

  scale = Int((3 * one - @squared_length()) / 2)
  proof newton_mends_length(@wide(), scale)
  Orientation {
    w: multiply(@w, scale),
    x: multiply(@x, scale),
    y: multiply(@y, scale),
    z: multiply(@z, scale),
  }
}

// Returns w, x, y and z as floats.
pub fn Orientation.quaternion(self) -> [F64; 4] {
  [F64(@w) / F64(one), F64(@x) / F64(one), F64(@y) / F64(one), F64(@z) / F64(one)]
}

// Returns the angle of the smallest rotation that takes one orientation to the other.
pub fn Orientation.degrees_from(self, other: Orientation) -> F64 {
  claim never panics

  (w, x, y, z) = Orientation { w: other.w, x: -other.x, y: -other.y, z: -other.z }.times(self)
  sine = (F64(x).powi(2) + F64(y).powi(2) + F64(z).powi(2)).sqrt()
  (2.0 * sine.atan2(F64(w).abs())).to_degrees()
}

inline fn evaluate(series: [Int], square: Int) -> Int {
  proved require 0 <= square <= max_square, magnitude(series) <= 2 * one

  claim result == horner(series, square)
  claim never panics

  var sum = 0
  for at, term in reverse series {
    invariant sum == horner(series[at..], square)

    proof partial_sum_fits(series, at, square)
    sum = term + multiply(sum, square)
  }

  sum
}

// A small square has room for 64 bits after the point, and then a product needs no shift.
inline fn evaluate_small(series: [Int], square: Int) -> Int {
  proved require 0 <= square <= small_square, series.size >= 5, magnitude(series[..5]) <= 2 * one

  claim result == horner(series[..5], square)
  claim never panics

  wide_square = square << (64 - fraction_bits)
  var sum = 0
  for term in reverse series[..5] { sum = term + Int((i128(sum) * wide_square) >> 64) }

  sum
}

inline fn multiply(a: Int, b: Int) -> Int { rescale(i128(a) * b) }

// Takes a product from 120 bits after the point back to 60.
inline fn rescale(product: i128) -> Int { Int(product >> fraction_bits) }
