// Shows that an orientation's length stays near 1, which keeps all of its arithmetic in range.

part of rotation

proof fn product_is_bounded(a: Int, b: Int, a_limit: Int, b_limit: Int) {
  require a.abs() <= a_limit, b.abs() <= b_limit

  claim (a * b).abs() <= a_limit * b_limit
}

proof fn squares_are_near(a: Int, b: Int, limit: Int, gap: Int) {
  require a.abs() <= limit, (a - b).abs() <= gap

  claim (a * a - b * b).abs() <= gap * (2 * limit + gap)

  product_is_bounded(a - b, a + b, gap, 2 * limit + gap)
}
