// Shows that an orientation's length stays near 1, which keeps all of its arithmetic in range.

part of rotation

proof fn product_is_bounded(a: Int, b: Int, a_limit: Int, b_limit: Int) {
  require a.abs() <= a_limit, b.abs() <= b_limit

  claim (a * b).abs() <= a_limit * b_limit
}

proof fn squares_are_near(a: Int, b: Int, limit: Int, gap: Int) {
  require a.abs() <= limit, (a - b).abs() <= gap

  claim (a * a - b * b).abs() <= gap * (2 * limit + gap)

  product_is_bounded(a - b, a + b, gap, 2 * limit + gap)
}

// A quaternion with no limits on its parts.
spec data Wide { w: Int, x: Int, y: Int, z: Int }

spec fn Orientation.wide(self) -> Wide { Wide { w: @w, x: @x, y: @y, z: @z } }

// The squared length, which has twice as many bits after the point.
spec fn Wide.norm(self) -> Int { @w * @w + @x * @x + @y * @y + @z * @z }

spec fn Wide.times(self, next: Wide) -> Wide {
  Wide {
    w: @w * next.w - @x * next.x - @y * next.y - @z * next.z,
    x: @w * next.x + @x * next.w + @y * next.z - @z * next.y,
    y: @w * next.y - @x * next.z + @y * next.w + @z * next.x,
    z: @w * next.z + @x * next.y - @y * next.x + @z * next.w,
  }
}

spec fn Wide.rescaled(self) -> Wide { Wide { w: @w >> 60, x: @x >> 60, y: @y >> 60, z: @z >> 60 } }

spec fn Wide.has_parts_within(self, limit: Int) -> Bool {
  @w.abs() <= limit and @x.abs() <= limit and @y.abs() <= limit and @z.abs() <= limit
}

spec fn Wide.slack(self) -> Int { (@norm() - one * one).abs() / one }

// This is Euler's four-square identity.
proof fn lengths_multiply(a: Wide, b: Wide) { claim a.times(b).norm() == a.norm() * b.norm() }

proof fn parts_are_bounded(q: Wide, limit: Int) {
  require limit >= 0, q.norm() <= limit * limit

  claim q.has_parts_within(limit)
}

proof fn rescaling_keeps_length(q: Wide) {
  require q.norm() <= 2 << 240

  rescaled = q.rescaled()
  claim rescaled.has_parts_within(2 * one)
  claim (rescaled.norm() * one * one - q.norm()).abs() <= 20 << 180

  parts_are_bounded(q, 2 << 120)
  squares_are_near(q.w, rescaled.w * one, 2 << 120, one)
  squares_are_near(q.x, rescaled.x * one, 2 << 120, one)
  squares_are_near(q.y, rescaled.y * one, 2 << 120, one)
  squares_are_near(q.z, rescaled.z * one, 2 << 120, one)
}

proof fn step_keeps_length(from: Wide, step: Wide) {
  require from.slack() <= max_slack, step.slack() <= step_slack

  next = from.times(step).rescaled()
  claim next.has_parts_within(2 * one), next.slack() <= from.slack() + slack_per_step

  // A step's length is so near 1 that multiplying by it changes little.
  lengths_multiply(from, step)
  product_is_bounded(from.norm(), step.norm() - one * one, 3 << 119, (step_slack + 1) * one)
  rescaling_keeps_length(from.times(step))
}

proof fn newton_mends_length(q: Wide, scale: Int) {
  require q.slack() <= max_slack, scale == (3 * one - (q.norm() >> 60)) / 2

  next = q.times(Wide { w: scale, x: 0, y: 0, z: 0 }).rescaled()
  claim next.has_parts_within(2 * one), next.slack() <= fresh_slack

  errors_cancel(q.norm(), scale)
  rescaling_keeps_length(q.times(Wide { w: scale, x: 0, y: 0, z: 0 }))
}

// The square of the scale takes off what the norm has gained, apart from terms of the second order.
proof fn errors_cancel(norm: Int, scale: Int) {
  require (norm - one * one).abs() / one <= max_slack, scale == (3 * one - (norm >> 60)) / 2

  claim (norm * (scale * scale) - (1 << 240)).abs() <= 31 << 196

  square_near_one(scale)
  product_near_one(norm, scale * scale)
}

proof fn square_near_one(scale: Int) {
  require (scale - one).abs() <= max_slack / 2 + 2

  claim 0 <= scale * scale - (2 * scale - one) * one <= 5 << 76
}

proof fn product_near_one(a: Int, b: Int) {
  require (a - (1 << 120)).abs() <= 9 << 97, (b - (1 << 120)).abs() <= 9 << 97

  claim (a * b - ((a + b) << 120) + (1 << 240)).abs() <= 81 << 194

  product_is_bounded(a - (1 << 120), b - (1 << 120), 9 << 97, 9 << 97)
}
