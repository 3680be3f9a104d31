// The ways of adding ratios.
part of ratio

pub fn Ratio.add(self, other: Ratio) -> Ratio {
  claim result.fraction().is_worth(@fraction().plus(other.fraction()))

  // Only a factor that the denominators share can cancel (Knuth, 4.5.1). That spares a long running
  // sum the cost of a gcd of two long numbers.
  shared = gcd(@denominator, other.denominator)
  proof divisors.gcd_divides(@denominator.value(), other.denominator.value())
  own_rest = divide_out(@denominator, shared)
  other_rest = divide_out(other.denominator, shared)
  top = @numerator.mul(other_rest).add(other.numerator.mul(own_rest))

  // A factor of both numerators can't cancel either. If one number is a short ratio of the other,
  // as interest is of a balance, `top` is short without that factor, and so its gcd is quick.
  sum = if numerators_factor(self, other, shared) is some(factor) {
    proof factor_cannot_cancel(
      @fraction(),
      other.fraction(),
      own_rest.value(),
      other_rest.value(),
      factor.value(),
    )
    reduce_by(top, shared, gcd(divide_out(top, factor), shared))
  } else {
    reduce(top, shared)
  }

  proof fraction.shared_bottom(
    @fraction(),
    other.fraction(),
    shared.value(),
    own_rest.value(),
    other_rest.value(),
    sum.fraction(),
  )
  proof sum_is_lowest(
    @fraction(),
    other.fraction(),
    own_rest.value(),
    other_rest.value(),
    sum.fraction(),
  )
  Ratio { numerator: sum.numerator, denominator: sum.denominator.mul(own_rest).mul(other_rest) }
}

// Returns a factor of both numerators, if one is worth looking for. The search may take off only
// a 64th as many bits as `shared` has, so it costs little beside the gcd that it might save.
fn numerators_factor(a: Ratio, b: Ratio, shared: Integer) -> Integer? {
  claim if result is some(factor) {
    factor.value() > 0
      and a.numerator.value() % factor.value() == 0
      and b.numerator.value() % factor.value() == 0
  }

  budget = shared.magnitude.bit_length() / 64
  if budget < 64 or a.sign() == 0 { return none }
  proof divisors.gcd_divides(a.numerator.value(), b.numerator.value())
  longer = max(a.numerator.magnitude.bit_length(), b.numerator.magnitude.bit_length())
  gcd_or_one(a.numerator, b.numerator, min_bits: longer - budget)
}

// Whether `add` is about as quick for these two as `add_all` is for each of many. Its time grows
// with the product of their lengths, and the limit was found by measuring.
internal fn Ratio.is_quick_to_add(self, other: Ratio) -> Bool {
  @length() * other.length() < 50_000
}

// How many bits the denominator has.
fn Ratio.length(self) -> i128 { @denominator.magnitude.bit_length() }

// Adds many numbers to this one. `Ratio.sum` ends with a gcd as long as all of its terms, which
// `add` can often avoid, so a term that makes up much of that length is added by itself.
// allow(deep-input): each level leaves out an eighth of the terms' length.
internal fn Ratio.add_all(self, terms: [Ratio]) -> Ratio {
  claim result.fraction().is_worth(@fraction().plus(sum_of(fractions(terms))))
  claim terminates

  if terms.is_empty() { return copy self }
  long = terms.sum(term => term.length()) / 8
  at = terms.find_where(term => term.length() >= long) else {
    together = Ratio.sum(terms)
    all = @add(together)
    proof fraction.sum_step(
      all.fraction(),
      @fraction(),
      together.fraction(),
      @fraction(),
      sum_of(fractions(terms)),
    )
    return all
  }

  before = @add_all(terms[..at])
  through = before.add(terms[at])
  sum = through.add_all(terms[at + 1..])
  prove fractions(terms)[..at] == fractions(terms[..at])
  prove fractions(terms)[at + 1..] == fractions(terms[at + 1..])
  proof fraction.sum_around(
    fractions(terms),
    at,
    @fraction(),
    before.fraction(),
    through.fraction(),
    sum.fraction(),
  )
  sum
}

// Adds up many numbers, far faster than by `add` if their sum's denominator is long.
internal fn Ratio.sum(terms: [Ratio]) -> Ratio {
  claim result.fraction().is_worth(sum_of(fractions(terms)))

  // Two may be a balance and its interest, which only `add` is quick at.
  if terms is [first, second] { return first.add(second) }

  (numerator, denominator) = unreduced_sum(terms)
  reduce(numerator, denominator)
}

// Returns the sum over the least common denominator. Adding halves keeps most of the work on short
// numbers, and not reducing them spares each addition a slow gcd.
// allow(deep-input): each level halves the list.
fn unreduced_sum(terms: [Ratio]) -> (Integer, Integer) {
  claim over(result.0, result.1).is_worth(sum_of(fractions(terms)))
  claim terminates

  if terms.is_empty() { return (Integer.from_int(0), Integer.from_int(1)) }
  if terms is [only] { return (only.numerator, only.denominator) }

  half = terms.size / 2
  (left_top, left_bottom) = unreduced_sum(terms[..half])
  (right_top, right_bottom) = unreduced_sum(terms[half..])
  shared = gcd(left_bottom, right_bottom)
  proof divisors.gcd_divides(left_bottom.value(), right_bottom.value())
  left_rest = divide_out(left_bottom, shared)
  right_rest = divide_out(right_bottom, shared)
  top = left_top.mul(right_rest).add(right_top.mul(left_rest))
  bottom = left_bottom.mul(right_rest)

  spec (left, right) = (over(left_top, left_bottom), over(right_top, right_bottom))
  proof fraction.shared_bottom(
    left,
    right,
    shared.value(),
    left_rest.value(),
    right_rest.value(),
    over(top, shared),
  )
  prove over(top, bottom).is_worth(left.plus(right))
  proof fraction.sum_of_parts(fractions(terms), half)
  prove fractions(terms)[..half] == fractions(terms[..half])
  prove fractions(terms)[half..] == fractions(terms[half..])
  proof fraction.sum_step(
    over(top, bottom),
    left,
    right,
    sum_of(fractions(terms[..half])),
    sum_of(fractions(terms[half..])),
  )
  (top, bottom)
}

spec fn over(top: Integer, bottom: Integer) -> Fraction {
  Fraction { top: top.value(), bottom: bottom.value() }
}
