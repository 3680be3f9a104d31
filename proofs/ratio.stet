// Facts about ratios that the package's proofs use.
part of ratio

// The shortcut in `add` leaves lowest terms.
proof fn sum_is_lowest(a: Fraction, b: Fraction, a_rest: Int, b_rest: Int, sum: Fraction) {
  spec shared = gcd_of(a.bottom, b.bottom)
  spec top = a.top * b_rest + b.top * a_rest

  require are_coprime(a.top, a.bottom),
    are_coprime(b.top, b.bottom),
    are_coprime(sum.top, sum.bottom)
  require b.bottom > 0, a.bottom == a_rest * shared, b.bottom == b_rest * shared
  require is_reduction(sum, top, shared)

  claim are_coprime(sum.top, sum.bottom * a_rest * b_rest)

  divisors.coprime_rests(a.bottom, b.bottom, a_rest, b_rest)
  divisors.coprime_factors(a.top, 1, a_rest, shared)
  divisors.coprime_factors(b.top, 1, b_rest, shared)
  divisors.coprime_sum(a.top, a_rest, b.top, b_rest)
  divisors.coprime_sum(b.top, b_rest, a.top, a_rest)
  divisors.coprime_factors(sum.top, gcd_of(top, shared), a_rest, 1)
  divisors.coprime_factors(sum.top, gcd_of(top, shared), b_rest, 1)
  divisors.coprime_product(sum.top, sum.bottom, a_rest)
}

// Leaving out a factor of both numerators doesn't change what cancels in `add`.
proof fn factor_cannot_cancel(a: Fraction, b: Fraction, a_rest: Int, b_rest: Int, factor: Int) {
  spec shared = gcd_of(a.bottom, b.bottom)
  spec top = a.top * b_rest + b.top * a_rest

  require are_coprime(a.top, a.bottom), a.bottom == a_rest * shared
  require factor > 0, a.top % factor == 0, b.top % factor == 0

  claim top % factor == 0
  claim gcd_of(top / factor, shared) == gcd_of(top, shared)

  rest = (a.top / factor) * b_rest + (b.top / factor) * a_rest
  divisors.coprime_factors(factor, a.top / factor, shared, a_rest)
  divisors.ignores_coprime(rest, factor, shared)
}

// The shortcut in `mul` leaves lowest terms.
proof fn product_is_lowest(a: Fraction, b: Fraction, left: Fraction, right: Fraction) {
  require are_coprime(a.top, a.bottom), are_coprime(b.top, b.bottom)
  require are_coprime(left.top, left.bottom), is_reduction(left, a.top, b.bottom)
  require are_coprime(right.top, right.bottom), is_reduction(right, b.top, a.bottom)

  claim are_coprime(left.top * right.top, left.bottom * right.bottom)

  left_canceled = gcd_of(a.top, b.bottom)
  right_canceled = gcd_of(b.top, a.bottom)
  divisors.coprime_factors(left.top, left_canceled, right.bottom, right_canceled)
  divisors.coprime_factors(right.top, right_canceled, left.bottom, left_canceled)
  divisors.coprime_product(left.top, left.bottom, right.bottom)
}

// Reducing two numbers that were read changes neither their signs nor how they compare.
internal proof fn compare_as_written(a: Ratio, a_text: [u8], b: Ratio, b_text: [u8]) {
  require a.is_written(a_text), b.is_written(b_text)

  spec a_value = written_value(a_text) else whole(0)
  spec b_value = written_value(b_text) else whole(0)

  claim (a.fraction().top > 0) == (a_value.top > 0) and (b.fraction().top > 0) == (b_value.top > 0)
  claim a.fraction().is_below(b.fraction()) == a_value.is_below(b_value)
  claim a.fraction().is_multiple_of(b.fraction()) == a_value.is_multiple_of(b_value)

  fraction.same_order(b.fraction().negated(), b_value.negated(), a_value.negated())
  fraction.same_multiple(a_value, b_value, a.fraction(), b.fraction())
}
