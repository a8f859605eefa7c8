// Shows that the search's arithmetic can't overflow.

part of steering

proof fn root_is_in_range(square: Int, root: Int, spare: Int) {
  require 0 <= root,
    root * root <= square < (root + 1) * (root + 1),
    spare * spare < square < 1 << 63

  claim 0 < root <= 3 * one, spare.abs() <= root
}

proof fn share_is_a_fraction(distance: Int, spare: Int) {
  require 0 < distance, spare.abs() <= distance

  claim 0 <= ((distance + spare) << bits) / (2 * distance) <= one
}

proof fn part_is_between(length: Int, share: Int) {
  require 0 <= share <= one

  claim min(length, 0) <= (length * share) >> bits <= max(length, 0)
}

spec fn is_near_unit(w: Int, x: Int, y: Int, z: Int) -> Bool {
  w * w + x * x + y * y + z * z <= (one + 4096) * (one + 4096)
}

proof fn sine_is_small(w: Int, x: Int, y: Int, z: Int) {
  require w >= least_cosine, is_near_unit(w, x, y, z)

  limit = one / 100 * 72
  claim w <= one + 4096, x.abs() <= limit, y.abs() <= limit, z.abs() <= limit
}
