// Lets proofs treat a fraction as a whole number. Nothing here is compiled.
//
// `fine` counts a fraction in parts so small that no two fractions with denominators up to
// 2,000,000,000 get the same count. The lemmas show that it loses nothing, so the other proofs can
// add and compare counts, and never have to cross-multiply.

// How many parts make 1.
pub spec fn parts(whole: Int) -> Int { whole * (1 << 63) }

// It's rounded both ways, so that negating the fraction negates the count.
pub spec fn fine(numerator: Int, denominator: Int) -> Int {
  opaque

  require denominator > 0

  rounded_down(numerator, denominator) - rounded_down(-numerator, denominator)
}

spec fn rounded_down(numerator: Int, denominator: Int) -> Int {
  require denominator > 0

  (numerator * (1 << 62)).floor_div(denominator)
}

// a/b <= c/d exactly when their counts are in that order.
pub proof fn order_is_kept(a: Int, b: Int, c: Int, d: Int) {
  require 0 < b <= 2_000_000_000, 0 < d <= 2_000_000_000
  claim (a * d <= c * b) == (fine(a, b) <= fine(c, d))

  rounding_keeps_order(a, b, c, d)
  rounding_keeps_order(-c, d, -a, b)
  rounding_keeps_order(c, d, a, b)
}

pub proof fn negation_is_kept(numerator: Int, denominator: Int) {
  require denominator > 0
  claim fine(-numerator, denominator) == -fine(numerator, denominator)
}

pub proof fn addition_is_kept(numerator: Int, denominator: Int, whole: Int) {
  require denominator > 0
  claim fine(numerator + whole * denominator, denominator)
    == fine(numerator, denominator) + parts(whole)

  rounding_adds(numerator, denominator, whole)
  rounding_adds(-numerator, denominator, -whole)
}

proof fn rounding_adds(numerator: Int, denominator: Int, whole: Int) {
  require denominator > 0
  claim rounded_down(numerator + whole * denominator, denominator)
    == rounded_down(numerator, denominator) + whole * (1 << 62)
}

proof fn rounding_keeps_order(a: Int, b: Int, c: Int, d: Int) {
  require 0 < b <= 2_000_000_000, 0 < d <= 2_000_000_000
  claim if a * d <= c * b { rounded_down(a, b) <= rounded_down(c, d) }
  claim if a * d < c * b { rounded_down(a, b) < rounded_down(c, d) }

  (low, high) = (rounded_down(a, b), rounded_down(c, d))
  mul_monotonic(low * b, a * (1 << 62), d)
  scaling_keeps_order(c * (1 << 62), (high + 1) * d, b)
  product_grows(b, d, 2_000_000_000, 2_000_000_000)
}
