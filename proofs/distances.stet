// Shows how the chord between two orientations adds up, and how little a turn changes it.

part of rotation

spec fn Wide.minus(self, other: Wide) -> Wide {
  Wide { w: @w - other.w, x: @x - other.x, y: @y - other.y, z: @z - other.z }
}

spec fn Wide.dot(self, other: Wide) -> Int {
  @w * other.w + @x * other.x + @y * other.y + @z * other.z
}

spec fn Wide.is_no_longer(self, length: Int) -> Bool { length >= 0 and @norm() <= length * length }

// This is the Cauchy-Schwarz inequality.
proof fn dot_is_bounded(a: Wide, a_length: Int, b: Wide, b_length: Int) {
  require a.is_no_longer(a_length), b.is_no_longer(b_length)

  claim a.dot(b).abs() <= a_length * b_length

  conjugate = Wide { w: b.w, x: -b.x, y: -b.y, z: -b.z }
  product_is_bounded(a.norm(), b.norm(), a_length * a_length, b_length * b_length)
  parts_are_bounded(a.times(conjugate), a_length * b_length)
}

proof fn triangle(a: Wide, a_length: Int, b: Wide, b_length: Int) {
  require a.is_no_longer(a_length), b.is_no_longer(b_length)

  claim a.minus(b).is_no_longer(a_length + b_length)

  dot_is_bounded(a, a_length, b, b_length)
}

pub proof fn chords_add(
  a: Orientation,
  first: Int,
  b: Orientation,
  second: Int,
  c: Orientation,
  total: Int,
) {
  require a.is_near(first, b), b.is_near(second, c), first + second <= total

  claim a.is_near(total, c)

  triangle(a.wide().minus(b.wide()), first, c.wide().minus(b.wide()), second)
  product_is_bounded(first + second, first + second, total, total)
}

pub proof fn looser_chord(a: Orientation, chord: Int, b: Orientation, looser: Int) {
  require a.is_near(chord, b), chord <= looser

  claim a.is_near(looser, b)
}

// The same turn takes two orientations at most 3 units further apart.
pub proof fn turn_keeps_chord(a: Orientation, chord: Int, b: Orientation, step: Orientation) {
  require a.slack() <= max_slack, b.slack() <= max_slack, step.slack() <= step_slack
  require a.is_near(chord, b), chord <= 1 << 31

  claim a.then(step).is_near(chord + 3, b.then(step))

  product_keeps_length(a.wide().minus(b.wide()), chord, step.wide())
  rescaling_keeps_chord(a.wide().times(step.wide()), chord + 1, b.wide().times(step.wide()))
}

proof fn product_keeps_length(q: Wide, length: Int, step: Wide) {
  require q.is_no_longer(length), length <= 1 << 31, step.slack() <= step_slack

  claim q.times(step).is_no_longer((length + 1) * one)

  product_is_bounded(q.norm(), step.norm(), length * length, (one + step_slack + 1) * one)
}

proof fn rescaling_keeps_chord(a: Wide, chord: Int, b: Wide) {
  require a.minus(b).is_no_longer(chord * one)

  claim a.rescaled().minus(b.rescaled()).is_no_longer(chord + 2)

  gap = a.rescaled().minus(b.rescaled())
  scaled = Wide { w: gap.w * one, x: gap.x * one, y: gap.y * one, z: gap.z * one }
  error = a.minus(b).minus(scaled)
  parts_bound_length(error, one)
  triangle(a.minus(b), chord * one, error, 2 * one)
}

proof fn parts_bound_length(q: Wide, limit: Int) {
  require q.has_parts_within(limit)

  claim q.is_no_longer(2 * limit)
}

// Rounding each part to 30 bits moves an orientation very little, and keeps its length near 1.
pub proof fn rounding_stays_near(rounded: Orientation, q: Orientation) {
  require q.slack() <= fresh_slack
  require (rounded.w - q.w).abs() <= 1 << 29, (rounded.x - q.x).abs() <= 1 << 29
  require (rounded.y - q.y).abs() <= 1 << 29, (rounded.z - q.z).abs() <= 1 << 29

  claim rounded.is_near(1 << 30, q), rounded.slack() <= 3 << 30

  gap = rounded.wide().minus(q.wide())
  parts_bound_length(gap, 1 << 29)
  dot_is_bounded(q.wide(), one + fresh_slack, gap, 1 << 30)
  norm_of_sum(rounded.wide(), q.wide())
}

proof fn norm_of_sum(sum: Wide, q: Wide) {
  claim sum.norm() == q.norm() + 2 * q.dot(sum.minus(q)) + sum.minus(q).norm()
}

// Bringing a length back to 1 moves an orientation about as far as that length was off.
proof fn scaling_stays_near(q: Orientation, scaled: Orientation) {
  scale = (3 * one - (q.wide().norm() >> 60)) / 2

  require q.slack() <= max_slack
  require scaled.wide() == q.wide().times(Wide { w: scale, x: 0, y: 0, z: 0 }).rescaled()

  claim scaled.is_near(2 * q.slack() + 16, q)

  gap = q.slack() / 2 + 2
  product_is_bounded(q.w, scale - one, 2 * one, gap)
  product_is_bounded(q.x, scale - one, 2 * one, gap)
  product_is_bounded(q.y, scale - one, 2 * one, gap)
  product_is_bounded(q.z, scale - one, 2 * one, gap)
  parts_bound_length(scaled.wide().minus(q.wide()), q.slack() + 8)
}

spec fn Wide.coarse(self) -> Wide { Wide { w: @w >> 30, x: @x >> 30, y: @y >> 30, z: @z >> 30 } }

proof fn coarse_keeps_length(q: Wide, length: Int) {
  require q.is_no_longer(length << 30)

  claim q.coarse().is_no_longer(length + 2)

  coarse = q.coarse()
  scaled = Wide { w: coarse.w << 30, x: coarse.x << 30, y: coarse.y << 30, z: coarse.z << 30 }
  parts_bound_length(q.minus(scaled), 1 << 30)
  triangle(q, length << 30, q.minus(scaled), 2 << 30)
}

// Steering works out the rotation from one orientation to another with only 30 bits.
pub proof fn coarse_product_is_short(from: Orientation, to: Orientation) {
  require from.slack() <= max_slack, to.slack() <= max_slack

  a = from.wide().coarse()
  b = to.wide().coarse()
  between = Wide { w: a.w, x: -a.x, y: -a.y, z: -a.z }.times(b).coarse()
  claim a.has_parts_within((1 << 30) + 1024), b.has_parts_within((1 << 30) + 1024)
  claim between.is_no_longer((1 << 30) + 4096)

  coarse_keeps_length(from.wide(), (1 << 30) + 1000)
  coarse_keeps_length(to.wide(), (1 << 30) + 1000)
  parts_are_bounded(a, (1 << 30) + 1024)
  coarse_lengths_multiply(Wide { w: a.w, x: -a.x, y: -a.y, z: -a.z }, b)
}

proof fn coarse_lengths_multiply(a: Wide, b: Wide) {
  require a.is_no_longer((1 << 30) + 1002), b.is_no_longer((1 << 30) + 1002)

  claim a.times(b).coarse().is_no_longer((1 << 30) + 4096)

  prove a.norm() * b.norm() <= (one + (1 << 41)) * (one + (1 << 41))

  coarse_keeps_length(a.times(b), (1 << 30) + 4094)
}
