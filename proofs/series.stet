// Shows that a turn's rotation has a length of 1, apart from rounding. Its two series are compared
// with the same polynomials in exact arithmetic, where cos² + h² sinc² - 1 is another polynomial,
// whose coefficients are all tiny.

part of rotation

// The largest h², which is that of the largest turn on all three axes.
const max_square = one / 64 * 75

// A series, summed with the code's rounding.
spec fn horner(series: [Int], square: Int) -> Int {
  if series.size == 0 { return 0 }
  series[0] + ((horner(series[1..], square) * square) >> fraction_bits)
}

// A series with no rounding, which takes another 60 bits after the point for each term.
spec fn polynomial(series: [Int], square: Int) -> Int {
  if series.size == 0 { return 0 }
  series[0] * scale_of(series.size) + square * polynomial(series[1..], square)
}

spec fn scale_of(terms: Int) -> Int {
  claim result > 0

  if terms <= 0 { 1 } else { one * scale_of(terms - 1) }
}

// The most that a series can come to, for an h² of up to 5/4.
spec fn magnitude(series: [Int]) -> Int {
  claim result >= 0

  if series.size == 0 { 0 } else { series[0].abs() + magnitude(series[1..]) * 5 / 4 + 1 }
}

// The coefficients of cos² + h² sinc² - 1, with 120 bits after the point.
const excess = excess_series()

fn excess_series() -> [i128; 20] {
  var terms = [i128(0); 20]
  terms[0] = -i128(one) * one
  for i in 0..10 {
    for j in 0..10 {
      terms[i + j] += i128(cosine_series[i]) * cosine_series[j]
      terms[i + j + 1] += i128(sinc_series[i]) * sinc_series[j]
    }
  }

  terms
}

proof fn sums_are_bounded(series: [Int], square: Int) {
  require 0 <= square <= max_square

  claim horner(series, square).abs() <= magnitude(series)
  claim polynomial(series, square).abs() <= magnitude(series) * scale_of(series.size)

  if series.size > 0 {
    rest = series[1..]
    sums_are_bounded(rest, square)
    product_is_bounded(horner(rest, square), square, magnitude(rest), max_square)
    product_is_bounded(
      square,
      polynomial(rest, square),
      max_square,
      magnitude(rest) * scale_of(rest.size),
    )
  }
}

proof fn partial_sum_fits(series: [Int], at: Int, square: Int) {
  require 0 <= square <= max_square, 0 <= at < series.size

  claim series[at].abs() + ((horner(series[at + 1..], square) * square) >> fraction_bits).abs()
    <= magnitude(series)
  claim horner(series[at + 1..], square).abs() <= magnitude(series)

  if at > 0 {
    partial_sum_fits(series[1..], at - 1, square)
  } else {
    sums_are_bounded(series[1..], square)
    product_is_bounded(horner(series[1..], square), square, magnitude(series[1..]), max_square)
  }
}

// Each term adds a unit of rounding, and at most doubles what there was.
proof fn rounding_is_small(series: [Int], square: Int) {
  require 0 <= square <= max_square

  scale = scale_of(series.size)
  claim (horner(series, square) * scale - polynomial(series, square)).abs()
    <= (pow2(series.size) - 1) * scale

  if series.size > 0 {
    rest = series[1..]
    rounding_is_small(rest, square)
    one_more_term(
      horner(rest, square),
      polynomial(rest, square),
      scale_of(rest.size),
      pow2(rest.size) - 1,
      square,
    )
  }
}

proof fn one_more_term(rounded: Int, exact: Int, scale: Int, error: Int, square: Int) {
  require 0 <= square <= 2 * one, scale > 0, error >= 0
  require (rounded * scale - exact).abs() <= error * scale

  product = (rounded * square) >> fraction_bits
  claim (product * scale * one - square * exact).abs() <= (2 * error + 1) * scale * one

  product_is_bounded(rounded * square - product * one, scale, one, scale)
}

// For a small turn, the terms after the first five hardly count.
proof fn tail_is_small(series: [Int], kept: Int, square: Int) {
  require 0 <= square <= small_square, 0 <= kept <= 5, kept <= series.size
  require magnitude(series[kept..]) <= 1 << 40

  claim (horner(series, square) - horner(series[..kept], square)).abs()
    <= (1 << (40 - 8 * kept)) + 2

  if kept == 0 {
    sums_are_bounded(series, square)
  } else {
    tail_is_small(series[1..], kept - 1, square)
    gap = horner(series[1..], square) - horner(series[1..][..kept - 1], square)
    product_is_bounded(gap, square, (1 << (48 - 8 * kept)) + 2, small_square)
  }
}

// The prover multiplies a polynomial out if it's given five terms at a time.
spec fn five_terms(series: [Int], square: Int) -> Int {
  opaque

  require series.size >= 5

  last = series[3] * (1 << 120) + square * series[4] * one
  series[0] * (1 << 300)
    + square * (series[1] * (1 << 240) + square * (series[2] * (1 << 180) + square * last))
}

proof fn first_five(series: [Int], square: Int) {
  require series.size >= 5

  fifth = square * square * square * square * square
  scale = scale_of(series.size - 5)
  claim polynomial(series, square)
    == five_terms(series, square) * scale + fifth * polynomial(series[5..], square)

  prove polynomial(series, square)
      == nested(series, square, 0, scale, polynomial(series[5..], square)) by {
    last_terms(series, square, 0)
  }

  multiplied_out(series, square, scale, polynomial(series[5..], square))
}

// The terms from `at` to the fifth, and then `rest`.
spec fn nested(series: [Int], square: Int, at: Int, scale: Int, rest: Int) -> Int {
  require series.size >= 5, 0 <= at <= 5
  decreases 5 - at

  if at == 5 { return rest }
  series[at] * (scale_of(5 - at) * scale) + square * nested(series, square, at + 1, scale, rest)
}

proof fn last_terms(series: [Int], square: Int, at: Int) {
  require series.size >= 5, 0 <= at <= 5
  decreases 5 - at

  scale = scale_of(series.size - 5)
  rest = polynomial(series[5..], square)
  claim polynomial(series[at..], square) == nested(series, square, at, scale, rest)
  claim scale_of(series.size - at) == scale_of(5 - at) * scale

  if at < 5 { last_terms(series, square, at + 1) }
}

proof fn multiplied_out(series: [Int], square: Int, scale: Int, rest: Int) {
  require series.size >= 5

  fifth = square * square * square * square * square
  claim nested(series, square, 0, scale, rest) == five_terms(series, square) * scale + fifth * rest
}

proof fn scales() {
  claim scale_of(5) == 1 << 300,
    scale_of(10) == 1 << 600,
    scale_of(15) == 1 << 900,
    scale_of(20) == 1 << 1200
}

proof fn ten_terms(series: [Int], square: Int) {
  require series.size == 10

  fifth = square * square * square * square * square
  claim polynomial(series, square)
    == five_terms(series, square) * (1 << 300) + fifth * five_terms(series[5..], square)

  scales()
  first_five(series, square)
  first_five(series[5..], square)
}

proof fn twenty_terms(series: [Int], square: Int) {
  require series.size == 20

  fifth = square * square * square * square * square
  claim polynomial(series, square) == in_fives(
    fifth,
    five_terms(series, square),
    five_terms(series[5..], square),
    five_terms(series[10..], square),
    five_terms(series[15..], square),
  )

  known_five(series, square)
  known_five(series[5..], square)
  ten_terms(series[10..], square)
  last = five_terms(series[10..], square) * (1 << 300) + fifth * five_terms(series[15..], square)
  same_product(fifth, polynomial(series[10..], square), fifth, last)
  same_product(
    fifth,
    polynomial(series[5..], square),
    fifth,
    five_terms(series[5..], square) * (1 << 600) + fifth * last,
  )
}

proof fn known_five(series: [Int], square: Int) {
  require series.size == 15 or series.size == 20

  first = five_terms(series, square)
  rest = square * square * square * square * square * polynomial(series[5..], square)
  claim if series.size == 15 { polynomial(series, square) == first * (1 << 600) + rest }
  claim if series.size == 20 { polynomial(series, square) == first * (1 << 900) + rest }

  scales()
  first_five(series, square)
}

spec fn in_fives(fifth: Int, a: Int, b: Int, c: Int, d: Int) -> Int {
  a * (1 << 900) + fifth * (b * (1 << 600) + fifth * (c * (1 << 300) + fifth * d))
}

proof fn same_product(a: Int, b: Int, c: Int, d: Int) {
  require a == c, b == d

  claim a * b == c * d
}

spec fn off_circle(square: Int, cosine: Int, sinc: Int) -> Int {
  opaque
  cosine * cosine * one + square * sinc * sinc - (1 << 1380)
}

proof fn excess_is_the_difference(square: Int) {
  fifth = square * square * square * square * square
  cosine =
    five_terms(cosine_series, square) * (1 << 300) + fifth * five_terms(cosine_series[5..], square)
  sinc = five_terms(sinc_series, square) * (1 << 300) + fifth * five_terms(sinc_series[5..], square)
  claim off_circle(square, cosine, sinc)
    == one * in_fives(
      fifth,
      five_terms(excess, square),
      five_terms(excess[5..], square),
      five_terms(excess[10..], square),
      five_terms(excess[15..], square),
    )
}

proof fn polynomials_are_on_circle(square: Int) {
  require 0 <= square <= max_square

  (cosine, sinc) = (polynomial(cosine_series, square), polynomial(sinc_series, square))
  claim off_circle(square, cosine, sinc).abs() <= 1000 << 1320

  ten_terms(cosine_series, square)
  ten_terms(sinc_series, square)  // All three polynomials are written out term by term.
  twenty_terms(excess, square)
  excess_is_the_difference(square)
  prove off_circle(square, cosine, sinc) == polynomial(excess, square) * one
  sums_are_bounded(excess, square)
}

// Whether `sum` is what the code gets from a series.
spec fn is_sum_of(sum: Int, series: [Int], square: Int) -> Bool {
  series.size == 10
    and sum == horner(if square <= small_square { series[..5] } else { series }, square)
}

proof fn sum_is_near(sum: Int, series: [Int], square: Int) {
  require 0 <= square <= max_square,
    is_sum_of(sum, series, square),
    magnitude(series[5..]) <= 1 << 40

  claim (sum * (1 << 600) - polynomial(series, square)).abs() <= 1026 << 600
  claim sum.abs() <= magnitude(series) + 3

  rounding_is_small(series, square)
  sums_are_bounded(series, square)
  scales()
  prove pow2(10) == 1024
  if square <= small_square { tail_is_small(series, 5, square) }
}

proof fn series_are_on_circle(square: Int, cosine: Int, sinc: Int) {
  require 0 <= square <= max_square
  require is_sum_of(cosine, cosine_series, square), is_sum_of(sinc, sinc_series, square)

  claim cosine.abs() <= 2 * one, sinc.abs() <= 2 * one
  claim (cosine * cosine * one + square * sinc * sinc - (1 << 180)).abs() <= 20_000 << 120

  sum_is_near(cosine, cosine_series, square)
  sum_is_near(sinc, sinc_series, square)
  polynomials_are_on_circle(square)
  near_the_circle(
    square,
    cosine,
    sinc,
    polynomial(cosine_series, square),
    polynomial(sinc_series, square),
  )
}

proof fn near_the_circle(square: Int, cosine: Int, sinc: Int, exact_cosine: Int, exact_sinc: Int) {
  require 0 <= square <= max_square, cosine.abs() <= 2 * one, sinc.abs() <= 2 * one
  require (cosine * (1 << 600) - exact_cosine).abs() <= 1026 << 600
  require (sinc * (1 << 600) - exact_sinc).abs() <= 1026 << 600
  require off_circle(square, exact_cosine, exact_sinc).abs() <= 1000 << 1320

  claim (cosine * cosine * one + square * sinc * sinc - (1 << 180)).abs() <= 20_000 << 120

  squares_are_near(cosine * (1 << 600), exact_cosine, 2 << 660, 1026 << 600)
  squares_are_near(sinc * (1 << 600), exact_sinc, 2 << 660, 1026 << 600)
  product_is_bounded(
    square,
    sinc * sinc * (1 << 1200) - exact_sinc * exact_sinc,
    max_square,
    4200 << 1260,
  )
}

proof fn turn_is_unit(
  x: HalfAngle,
  y: HalfAngle,
  z: HalfAngle,
  square: Int,
  cosine: Int,
  sinc: Int,
) {
  require square == (x * x + y * y + z * z) >> fraction_bits, sinc.abs() <= 2 * one
  require (cosine * cosine * one + square * sinc * sinc - (1 << 180)).abs() <= 20_000 << 120

  (a, b, c) =
    ((x * sinc) >> fraction_bits, (y * sinc) >> fraction_bits, (z * sinc) >> fraction_bits)
  claim a.abs() <= 2 * one, b.abs() <= 2 * one, c.abs() <= 2 * one
  claim Wide { w: cosine, x: a, y: b, z: c }.slack() <= step_slack

  axis_is_near(x, sinc)
  axis_is_near(y, sinc)
  axis_is_near(z, sinc)
  product_is_bounded(sinc, sinc, 2 * one, 2 * one)
  product_is_bounded(x * x + y * y + z * z - square * one, sinc * sinc, one, 4 * one * one)
}

proof fn axis_is_near(x: HalfAngle, sinc: Int) {
  require sinc.abs() <= 2 * one

  rounded = (x * sinc) >> fraction_bits
  claim rounded.abs() <= 2 * one
  claim ((x * sinc) * (x * sinc) - (rounded * one) * (rounded * one)).abs() <= 5 << 180

  squares_are_near(x * sinc, rounded * one, 2 * one * one, one)
}
