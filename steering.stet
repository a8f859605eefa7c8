// Chooses the next change of turn.
//
// A turn costs nothing for as long as it's repeated, so the best one keeps within the limit for the
// most samples. The turns that are right for the kth sample from now fill a ball: its center is the
// whole rotation from the decoded orientation to that sample's original, divided by k, and its
// radius is the limit divided by k. Steering narrows in on where these balls overlap, and takes the
// coarsest change that lands there. Since it starts from the decoded orientation, each change also
// corrects the error that the earlier ones left, on all three axes together.
//
// The search only proposes. Each proposal is tried with the decoder's own arithmetic.

import ./lookahead { Lookahead, Target }
import ./rotation { Orientation }
import ./turn { Change, Coarseness, Turn }

part proofs/steering

// The search works in a turn's units.
const bits = turn.fraction_bits
const one = 1 << bits

// Returns a change to `current` that takes the decoded orientation to within the limit of the
// oldest sample, and that is likely to keep it there for many more.
internal fn choose_change(decoded: Orientation, current: Turn, ahead: Lookahead) -> Change {
  require ahead.size > 0
  proved require decoded.slack() <= rotation.max_slack
  proved require every index in 0..ahead.size { is_sane(ahead.get(index)) }

  claim meets_limit(decoded, current, result, ahead.get(0))
  claim never panics except [out_of_reach, finest_code_missed]

  next = ahead.get(0)
  first = ball_for(decoded, next, 1) else out_of_reach()
  coarsest_change(decoded, current, next, narrow(first, decoded, ahead))
    else exact_change(decoded, current, next, first)
}

// That these two are never called is only tested.
pub fn out_of_reach() -> never { panic("the settings allow no turn this large") }
pub fn finest_code_missed() -> never { panic("the finest code missed the limit") }

// What the search's arithmetic needs of a target.
pub spec fn is_sane(target: Target) -> Bool {
  target.original.slack() <= rotation.max_slack and 0 <= target.chord <= rotation.one / 8
}

internal fn meets_limit(
  decoded: Orientation,
  current: Turn,
  change: Change,
  target: Target,
) -> Bool {
  proved require decoded.slack() <= rotation.max_slack

  claim never panics

  current.changed(change) is some(next)
    and decoded.then(next.rotation()).is_within(target.chord, target.original)
}

// Tries finer and finer steps, which have longer and longer codes.
fn coarsest_change(decoded: Orientation, current: Turn, next: Target, aim: Ball) -> Change? {
  require aim.radius >= 0
  proved require decoded.slack() <= rotation.max_slack

  claim if result is some(change) { meets_limit(decoded, current, change, next) }

  for coarseness in reverse 0..=min(aim.radius.bit_width() + 1, turn.max_coarseness) {
    change = round_change(current, aim, coarseness)
    if current.changed(change) is some(candidate)
        and aim.has(candidate)
        and meets_limit(decoded, current, change, next) {
      return change
    }
  }

  none
}

// The longest code, for when the search's own rounding has led it astray. It goes straight to the
// next sample, and misses by less than a hundredth of the smallest limit that the settings allow.
fn exact_change(decoded: Orientation, current: Turn, next: Target, first: Ball) -> Change {
  proved require decoded.slack() <= rotation.max_slack

  claim meets_limit(decoded, current, result, next)

  change = round_change(current, first, 0)
  if not meets_limit(decoded, current, change, next) { finest_code_missed() }
  change
}

fn round_change(current: Turn, aim: Ball, coarseness: Coarseness) -> Change {
  half = (1 << coarseness) / 2
  Change {
    coarseness,
    x: i32((aim.x - current.x + half) >> coarseness),
    y: i32((aim.y - current.y + half) >> coarseness),
    z: i32((aim.z - current.z + half) >> coarseness),
  }
}

// A rotation of 90 degrees is about 0.8 of `one`, and these keep a squared distance within an Int.
const max_center = one / 200 * 163

type Center = Int where -max_center <= it <= max_center
type Radius = Int where -2 * one <= it <= one / 8

data Ball { x: Center, y: Center, z: Center, radius: Radius }

// Returns a ball of turns that are right for as many of the coming samples as it can.
fn narrow(first: Ball, decoded: Orientation, ahead: Lookahead) -> Ball {
  proved require decoded.slack() <= rotation.max_slack, first.radius >= 0
  proved require every index in 0..ahead.size { is_sane(ahead.get(index)) }

  claim result.radius >= 0
  claim never panics

  var aim = first, index = 1
  while index < ahead.size {
    ball = ball_for(decoded, ahead.get(index), index + 1) else break
    overlap = aim.overlap(ball)

    // Going on to the last possible sample would need a finer change, and leave the next turn a
    // worse start. On racewalking, stopping at half a ball took about a quarter fewer bits.
    if 2 * overlap.radius <= ball.radius { break }
    aim = overlap

    // The balls move less and less from one sample to the next, so most far ones can be skipped.
    index += 1 + index / 8
  }

  aim
}

inline fn Ball.has(self, point: Turn) -> Bool {
  (x, y, z) = (point.x - @x, point.y - @y, point.z - @z)
  x * x + y * y + z * z <= @radius * @radius
}

// Returns the largest ball that's inside both. If they don't meet, its radius isn't positive.
inline fn Ball.overlap(self, other: Ball) -> Ball {
  require @radius >= 0, other.radius >= 0

  claim never panics

  (x, y, z) = (other.x - @x, other.y - @y, other.z - @z)
  squared_distance = x * x + y * y + z * z
  spare = @radius - other.radius
  if squared_distance <= spare * spare {
    return if spare >= 0 { other } else { self }
  }

  distance = squared_distance.isqrt()

  // The root is positive and at least as large as `spare`, so the division is safe.
  proof root_is_in_range(squared_distance, distance, spare)
  share = ((distance + spare) << bits) / (2 * distance)

  // The share is from 0 to 1, so the new center is between the two, on each axis.
  proof {
    share_is_a_fraction(distance, spare)
    part_is_between(x, share)
    part_is_between(y, share)
    part_is_between(z, share)
  }

  Ball {
    x: @x + multiply(x, share),
    y: @y + multiply(y, share),
    z: @z + multiply(z, share),
    radius: (@radius + other.radius - distance) / 2,
  }
}

// The coefficients of h / sin(h), as a series in 1 - cos(h). The nth is n! / (1 × 3 × … × (2n +
// 1)).
const angle_series = angle_coefficients()

// The series is good to a few units down to this cos(h), which is a rotation of 90 degrees.
const least_cosine = one / 10 * 7

fn angle_coefficients() -> [Int; 10] {
  var terms = [one; 10]
  for n in 1..terms.size { terms[n] = terms[n - 1] * n / (2 * n + 1) }
  terms
}

const reciprocals: List<Int> = List.filled_by(lookahead.capacity, i => one / (i + 1))

// Returns the turns that come within a target's limit if they're made `samples` times over, or none
// if the target is too far around for the series.
inline fn ball_for(from: Orientation, target: Target, samples: Int) -> Ball? {
  require 1 <= samples <= lookahead.capacity
  proved require from.slack() <= rotation.max_slack, is_sane(target)

  claim if result is some(ball) { ball.radius >= 0 }
  claim never panics

  (w, x, y, z) = rotation_between(from, target.original)
  if w < least_cosine { return none }
  proof sine_is_small(w, x, y, z)

  reciprocal = reciprocals[samples - 1]
  scale = multiply(stretch_at(w), reciprocal)
  prove 0 <= reciprocal <= one and 0 <= scale <= one / 100 * 113

  Ball {
    x: multiply(x, scale),
    y: multiply(y, scale),
    z: multiply(z, scale),
    radius: multiply(target.chord >> turn.dropped_bits, reciprocal),
  }
}

// Returns the rotation from a to b, about a's axes.
inline fn rotation_between(a: Orientation, b: Orientation) -> (Int, Int, Int, Int) {
  proved require a.slack() <= rotation.max_slack, b.slack() <= rotation.max_slack

  claim is_near_unit(result.0, result.1, result.2, result.3)
  claim never panics

  proof rotation.coarse_product_is_short(a, b)
  (aw, ax, ay, az) = coarse(a)
  (bw, bx, by, bz) = coarse(b)
  (
    (aw * bw + ax * bx + ay * by + az * bz) >> bits,
    (aw * bx - ax * bw - ay * bz + az * by) >> bits,
    (aw * by + ax * bz - ay * bw - az * bx) >> bits,
    (aw * bz - ax * by + ay * bx - az * bw) >> bits,
  )
}

// Returns h / sin(h), given cos(h).
inline fn stretch_at(cosine: Int) -> Int {
  require least_cosine <= cosine <= one + one / 1000

  claim 0 <= result <= one / 100 * 113

  var stretch = 0
  for term in reverse angle_series { stretch = term + multiply(stretch, one - cosine) }
  stretch
}

type Part = Int where -one - 1024 <= it <= one + 1024

inline fn coarse(q: Orientation) -> (Part, Part, Part, Part) {
  shift = turn.dropped_bits
  (q.w >> shift, q.x >> shift, q.y >> shift, q.z >> shift)
}

inline fn multiply(a: Int, b: Int) -> Int { (a * b) >> bits }
