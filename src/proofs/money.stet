// Lemmas about rounding.
part of money

// Of two fractions, the smaller never rounds to more.
pub proof fn rounding_keeps_order(
  a: Int,
  a_over: Int,
  a_under: Int,
  b: Int,
  b_over: Int,
  b_under: Int,
) {
  require a_under >= 1, b_under >= 1
  claim if a * a_over * b_under <= b * b_over * a_under {
    nearest(a, a_over, a_under) <= nearest(b, b_over, b_under)
  }

  rounded_in_order(
    nearest(a, a_over, a_under),
    a * a_over,
    a_under * exact_per_cent,
    nearest(b, b_over, b_under),
    b * b_over,
    b_under * exact_per_cent,
  )
}

proof fn rounded_in_order(a: Int, a_top: Int, a_divisor: Int, b: Int, b_top: Int, b_divisor: Int) {
  require a_divisor >= 1, b_divisor >= 1
  require is_rounded(a, a_top, a_divisor), is_rounded(b, b_top, b_divisor)
  claim if a_top * b_divisor <= b_top * a_divisor { a <= b }
}
