// The ways of adding ratios. All give the same answer, and their time goes on gcds of long numbers.
//
// There are two methods, and neither calls the other:
// - `add` takes two numbers, and usually avoids a long gcd. But its time grows with the product of
//   their lengths, so it's slow to repeat on a long sum.
// - `sum_by_halves` takes many, and reduces only once. But that gcd is as long as the whole sum,
//   so it's slow where `add` would have avoided it, as for a balance and its interest.
//
// The rest of the package calls `add` for two numbers, and otherwise one of these, which choose:
// - `Ratio.sum` is for a whole list, such as a statement's lines or a split's weights.
// - `is_quick_to_add` and `add_all` are for a running figure, as in `Total.of`. Add each quick term
//   at once, put the others aside, and give those to `add_all` at the end.
part of ratio

// While the bits of two denominators multiply to less than this, `add` is about as quick as
// `add_all` is for each of many terms. It was found by measuring.
const quick_add_limit = 50_000

// `add_all` adds a term by itself if it has at least one in this many of the denominators' bits.
const lone_term_divisor = 8

// The search for a factor of two numerators may take off one bit for this many in the denominators'
// shared factor. So it costs little beside the gcd that it might save.
const shared_bits_per_search_bit = 64

// A search that may take off fewer bits than a machine word has isn't worth starting.
const min_search_bits = 64

pub fn Ratio.add(self, other: Ratio) -> Ratio {
  claim result.fraction().is_worth(@fraction().plus(other.fraction()))

  joined = join(@numerator, @denominator, other.numerator, other.denominator)
  spec (own_rest, other_rest) = (joined.left_rest.value(), joined.right_rest.value())

  // Only a factor that the denominators share can cancel (Knuth, 4.5.1). That spares a long running
  // sum the cost of a gcd of two long numbers.
  //
  // A factor of both numerators can't cancel either. If one number is a short ratio of the other,
  // as interest is of a balance, `top` is short without that factor, and so its gcd is quick.
  sum = if numerators_factor(self, other, joined.shared) is some(factor) {
    proof factor_cannot_cancel(@fraction(), other.fraction(), own_rest, other_rest, factor.value())
    reduce_by(joined.top, joined.shared, gcd(divide_out(joined.top, factor), joined.shared))
  } else {
    reduce(joined.top, joined.shared)
  }

  proof fraction.shared_bottom(
    @fraction(),
    other.fraction(),
    joined.shared.value(),
    own_rest,
    other_rest,
    sum.fraction(),
  )
  proof sum_is_lowest(@fraction(), other.fraction(), own_rest, other_rest, sum.fraction())
  Ratio {
    numerator: sum.numerator,
    denominator: sum.denominator.mul(joined.left_rest).mul(joined.right_rest),
  }
}

// The sum of two fractions, as `top` over their least common denominator. That's left as its three
// factors: the one that the two denominators share, and the rest of each.
data Joined { top: Integer, shared: Integer, left_rest: Integer, right_rest: Integer }

// Both methods take this step. It's inline because a call would slow everyday sums.
inline fn join(
  left_top: Integer,
  left_bottom: Integer,
  right_top: Integer,
  right_bottom: Integer,
) -> Joined {
  proved require left_bottom.value() > 0 and right_bottom.value() > 0

  shared = gcd(left_bottom, right_bottom)
  proof divisors.gcd_divides(left_bottom.value(), right_bottom.value())
  left_rest = divide_out(left_bottom, shared)
  right_rest = divide_out(right_bottom, shared)
  top = left_top.mul(right_rest).add(right_top.mul(left_rest))
  Joined { top, shared, left_rest, right_rest }
}

// Returns a factor of both numerators, if one is worth looking for.
fn numerators_factor(a: Ratio, b: Ratio, shared: Integer) -> Integer? {
  claim if result is some(factor) {
    factor.value() > 0
      and a.numerator.value() % factor.value() == 0
      and b.numerator.value() % factor.value() == 0
  }

  budget = shared.magnitude.bit_length() / shared_bits_per_search_bit
  if budget < min_search_bits or a.sign() == 0 { return none }
  proof divisors.gcd_divides(a.numerator.value(), b.numerator.value())
  longer = max(a.numerator.magnitude.bit_length(), b.numerator.magnitude.bit_length())
  gcd_or_one(a.numerator, b.numerator, min_bits: longer - budget)
}

// Adds up many numbers, far faster than by `add` if their sum's denominator is long.
fn sum_by_halves(terms: [Ratio]) -> Ratio {
  claim result.fraction().is_worth(sum_of(fractions(terms)))

  (numerator, denominator) = unreduced_sum(terms)
  reduce(numerator, denominator)
}

// Returns the sum over the least common denominator. Adding halves keeps most of the work on short
// numbers, and not reducing them spares each addition a slow gcd.
// allow(deep-input): each level halves the list.
fn unreduced_sum(terms: [Ratio]) -> (Integer, Integer) {
  claim over(result.0, result.1).is_worth(sum_of(fractions(terms)))
  claim terminates

  if terms.is_empty() { return (Integer.from_int(0), Integer.from_int(1)) }
  if terms is [only] { return (only.numerator, only.denominator) }

  half = terms.size / 2
  (left_top, left_bottom) = unreduced_sum(terms[..half])
  (right_top, right_bottom) = unreduced_sum(terms[half..])
  joined = join(left_top, left_bottom, right_top, right_bottom)
  bottom = left_bottom.mul(joined.right_rest)

  spec (left, right) = (over(left_top, left_bottom), over(right_top, right_bottom))
  proof fraction.shared_bottom(
    left,
    right,
    joined.shared.value(),
    joined.left_rest.value(),
    joined.right_rest.value(),
    over(joined.top, joined.shared),
  )
  prove over(joined.top, bottom).is_worth(left.plus(right))
  proof fraction.sum_of_parts(fractions(terms), half)
  prove fractions(terms)[..half] == fractions(terms[..half])
  prove fractions(terms)[half..] == fractions(terms[half..])
  proof fraction.sum_step(
    over(joined.top, bottom),
    left,
    right,
    sum_of(fractions(terms[..half])),
    sum_of(fractions(terms[half..])),
  )
  (joined.top, bottom)
}

spec fn over(top: Integer, bottom: Integer) -> Fraction {
  Fraction { top: top.value(), bottom: bottom.value() }
}

// Adds up a list by the method that suits its size.
internal fn Ratio.sum(terms: [Ratio]) -> Ratio {
  claim result.fraction().is_worth(sum_of(fractions(terms)))

  if terms is [first, second] { first.add(second) } else { sum_by_halves(terms) }
}

// Whether to `add` this term at once, or to put it aside for `add_all`.
internal fn Ratio.is_quick_to_add(self, term: Ratio) -> Bool {
  @denominator_bits() * term.denominator_bits() < quick_add_limit
}

// Adds many numbers to this one. A term that would make up much of the last gcd in `sum_by_halves`
// goes by `add`, and the runs of terms around it go by halves.
// allow(deep-input): each level leaves out a fixed share of the terms' bits.
internal fn Ratio.add_all(self, terms: [Ratio]) -> Ratio {
  claim result.fraction().is_worth(@fraction().plus(sum_of(fractions(terms))))
  claim terminates

  if terms.is_empty() { return copy self }
  long = terms.sum(term => term.denominator_bits()) / lone_term_divisor
  at = terms.find_where(term => term.denominator_bits() >= long) else {
    together = sum_by_halves(terms)
    all = @add(together)
    proof fraction.sum_step(
      all.fraction(),
      @fraction(),
      together.fraction(),
      @fraction(),
      sum_of(fractions(terms)),
    )
    return all
  }

  before = @add_all(terms[..at])
  through = before.add(terms[at])
  sum = through.add_all(terms[at + 1..])
  prove fractions(terms)[..at] == fractions(terms[..at])
  prove fractions(terms)[at + 1..] == fractions(terms[at + 1..])
  proof fraction.sum_around(
    fractions(terms),
    at,
    @fraction(),
    before.fraction(),
    through.fraction(),
    sum.fraction(),
  )
  sum
}

// The gcds are taken with denominators, so their length is what decides the time.
fn Ratio.denominator_bits(self) -> i128 { @denominator.magnitude.bit_length() }
