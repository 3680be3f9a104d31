// Facts about fractions that the package's proofs use.
part of fraction

internal proof fn counts_steps(total: Fraction, step: Fraction, count: Int) {
  require step.top > 0, total.is_worth(step.times(whole(count)))

  claim total.is_multiple_of(step) and total.steps(step) == count
}

// A number has the same place in the order however it's written.
internal proof fn same_order(a: Fraction, b: Fraction, limit: Fraction) {
  require a.is_worth(b), limit.bottom > 0

  claim a.is_below(limit) == b.is_below(limit)
}

internal proof fn worth_chain(a: Fraction, b: Fraction, c: Fraction) {
  require a.is_worth(b), b.is_worth(c)

  claim a.is_worth(c)
}

internal proof fn equal_sums(a: Fraction, b: Fraction, other_a: Fraction, other_b: Fraction) {
  require a.is_worth(other_a), b.is_worth(other_b)

  claim a.plus(b).is_worth(other_a.plus(other_b))
}

internal proof fn same_multiple(
  total: Fraction,
  step: Fraction,
  other_total: Fraction,
  other_step: Fraction,
) {
  require total.is_worth(other_total), step.is_worth(other_step)

  claim if total.is_multiple_of(step) { other_total.is_multiple_of(other_step) }

  if total.is_multiple_of(step) {
    count = total.steps(step)
    prove total.top * step.bottom == count * total.bottom * step.top
    counts_steps(other_total, other_step, count)
  }
}

// A multiple of a multiple is a multiple.
internal proof fn multiple_chain(total: Fraction, coin: Fraction, unit: Fraction) {
  require total.bottom > 0, coin.bottom > 0, unit.bottom > 0
  require total.is_multiple_of(coin), coin.is_multiple_of(unit)

  claim total.is_multiple_of(unit)

  coins = total.steps(coin)
  units = coin.steps(unit)
  prove total.top * coin.bottom == coins * total.bottom * coin.top
  prove coin.top * unit.bottom == units * coin.bottom * unit.top
  prove total.is_worth(unit.times(whole(coins * units)))
}

// If a count of steps is off by less than one, then what's left over is less than a step.
internal proof fn within_a_step(
  exact: Fraction,
  step: Fraction,
  count: Int,
  paid: Fraction,
  left: Fraction,
) {
  require exact.bottom > 0, step.top > 0
  require paid.is_worth(step.times(whole(count))), left.is_worth(exact.minus(paid))
  require (count * exact.bottom * step.top - exact.top * step.bottom).abs()
    < exact.bottom * step.top

  claim left.is_below(step) and left.negated().is_below(step)

  plain = exact.minus(step.times(whole(count)))
  equal_sums(exact, paid.negated(), exact, step.times(whole(count)).negated())
  worth_chain(left, exact.minus(paid), plain)
  prove plain.is_below(step) and plain.negated().is_below(step)
}

internal proof fn adds_back(exact: Fraction, paid: Fraction, left: Fraction) {
  require exact.bottom > 0, paid.bottom > 0, left.is_worth(exact.minus(paid))

  claim paid.plus(left).is_worth(exact)
}

internal proof fn sum_step(
  sum: Fraction,
  a: Fraction,
  b: Fraction,
  other_a: Fraction,
  other_b: Fraction,
) {
  require sum.is_worth(a.plus(b)), a.is_worth(other_a), b.is_worth(other_b)

  claim sum.is_worth(other_a.plus(other_b))
}

internal proof fn product_step(
  product: Fraction,
  a: Fraction,
  other_a: Fraction,
  factor: Fraction,
) {
  require product.is_worth(a.times(factor)), a.is_worth(other_a)

  claim product.is_worth(other_a.times(factor))
}

// Two factors whose product is at most one can't make an amount grow.
internal proof fn no_gain(start: Fraction, first: Fraction, second: Fraction, end: Fraction) {
  require start.bottom > 0, end.is_worth(start.times(first).times(second))
  require first.top * second.top <= first.bottom * second.bottom

  claim if start.top >= 0 { not start.is_below(end) }

  prove if start.top >= 0 { not start.is_below(start.times(first).times(second)) }
}

internal proof fn shrinks(start: Fraction, first: Fraction, second: Fraction, end: Fraction) {
  require start.bottom > 0, end.is_worth(start.times(first).times(second))
  require first.top > 0, second.top > 0, first.top * second.top <= first.bottom * second.bottom

  claim end.is_between_zero_and(start)

  no_gain(start.negated(), first, second, end.negated())
}

// Nor can they if something is dropped after each.
internal proof fn no_gain_with_losses(
  start: Fraction,
  first: Fraction,
  middle: Fraction,
  second: Fraction,
  end: Fraction,
) {
  require start.bottom > 0, first.bottom > 0, middle.bottom > 0, second.bottom > 0, end.bottom > 0
  require not start.times(first).is_below(middle), not middle.times(second).is_below(end)
  require second.top > 0, first.top * second.top <= first.bottom * second.bottom

  claim if start.top >= 0 { not start.is_below(end) }

  lossless = start.times(first).times(second)
  prove not lossless.is_below(middle.times(second))
  no_gain(start, first, second, lossless)
}

internal proof fn fewer_steps(exact: Fraction, paid: Fraction, step: Fraction) {
  require exact.bottom > 0, paid.bottom > 0, step.bottom > 0, paid.is_multiple_of(step)
  require paid.steps(step) * exact.bottom * step.top <= exact.top * step.bottom

  claim not exact.is_below(paid)
}

// A sum can be worked out over a factor that the two bottoms share.
internal proof fn shared_bottom(
  a: Fraction,
  b: Fraction,
  shared: Int,
  a_rest: Int,
  b_rest: Int,
  sum: Fraction,
) {
  require a_rest > 0, b_rest > 0, a.bottom == a_rest * shared, b.bottom == b_rest * shared
  require sum.is_worth(Fraction { top: a.top * b_rest + b.top * a_rest, bottom: shared })

  claim Fraction { top: sum.top, bottom: sum.bottom * a_rest * b_rest }.is_worth(a.plus(b))
}

internal proof fn sum_of_parts(terms: [Fraction], cut: Int) {
  require 0 <= cut <= terms.size
  decreases terms.size

  claim sum_of(terms) == sum_of(terms[..cut]).plus(sum_of(terms[cut..]))

  if cut < terms.size {
    last = terms.size - 1
    sum_of_parts(terms[..last], cut)
  }
}

// Adding the terms before one, then that one, and then those after it, adds them all.
internal proof fn sum_around(
  terms: [Fraction],
  at: Int,
  start: Fraction,
  before: Fraction,
  through: Fraction,
  sum: Fraction,
) {
  require 0 <= at < terms.size, start.bottom > 0, every term in terms { term.bottom > 0 }
  require before.is_worth(start.plus(sum_of(terms[..at]))), through.is_worth(before.plus(terms[at]))
  require sum.is_worth(through.plus(sum_of(terms[at + 1..])))

  claim sum.is_worth(start.plus(sum_of(terms)))

  (earlier, later) = (sum_of(terms[..at]), sum_of(terms[at + 1..]))
  sum_of_parts(terms, at + 1)
  prove sum_of(terms[..at + 1]) == earlier.plus(terms[at])
  sum_step(sum, through, later, start.plus(earlier).plus(terms[at]), later)
}

// One more term of a sum can go to either of its two parts.
internal proof fn either_part(
  first: Fraction,
  second: Fraction,
  sum: Fraction,
  term: Fraction,
  grown: Fraction,
) {
  require first.bottom > 0, second.bottom > 0, term.bottom > 0, first.plus(second).is_worth(sum)

  claim first.plus(second.plus(term)).is_worth(sum.plus(term))
  claim if grown.is_worth(first.plus(term)) { grown.plus(second).is_worth(sum.plus(term)) }
}

// Numbers that aren't negative can't cancel out.
internal proof fn sign_of_sum(terms: [Fraction]) {
  require every term in terms { term.top >= 0 and term.bottom > 0 }

  claim sum_of(terms).top >= 0
  claim (sum_of(terms).top == 0) == every term in terms { term.top == 0 }

  if terms.size > 0 { sign_of_sum(terms[..terms.size - 1]) }
}

internal proof fn scaled_sum(scaled: [Fraction], terms: [Fraction], factor: Fraction) {
  require scaled.size == terms.size, factor.bottom > 0
  require every i in 0..terms.size { scaled[i].is_worth(terms[i].times(factor)) }
  decreases terms.size

  claim sum_of(scaled).is_worth(sum_of(terms).times(factor))

  if terms.size > 0 {
    last = terms.size - 1
    scaled_sum(scaled[..last], terms[..last], factor)
    scaled_step(sum_of(scaled[..last]), scaled[last], sum_of(terms[..last]), terms[last], factor)
  }
}

proof fn scaled_step(
  a: Fraction,
  b: Fraction,
  plain_a: Fraction,
  plain_b: Fraction,
  factor: Fraction,
) {
  require factor.bottom > 0, a.is_worth(plain_a.times(factor)), b.is_worth(plain_b.times(factor))

  claim a.plus(b).is_worth(plain_a.plus(plain_b).times(factor))
}

internal proof fn equally_near(a: Fraction, b: Fraction, count: Int) {
  require a.is_worth(b), a.is_near(count)

  claim b.is_near(count)
}

internal proof fn made_of_steps(total: Fraction, step: Fraction) {
  require total.bottom > 0, step.bottom > 0, total.is_multiple_of(step)

  claim total.is_worth(step.times(whole(total.steps(step))))
}

internal proof fn sum_of_multiples(terms: [Fraction], counts: [Int], step: Fraction) {
  require terms.size == counts.size, step.bottom > 0
  require every i, term in terms {
    term.bottom > 0 and term.is_multiple_of(step) and term.steps(step) == counts[i]
  }

  decreases terms.size

  claim sum_of(terms).is_worth(step.times(whole(counts.sum())))

  if terms.size > 0 {
    last = terms.size - 1
    sum_of_multiples(terms[..last], counts[..last], step)
  }
}

internal proof fn sum_of_sums(sums: [Fraction], a: [Fraction], b: [Fraction]) {
  require a.size == sums.size, b.size == sums.size
  require every i, sum in sums { a[i].plus(b[i]).is_worth(sum) }
  decreases sums.size

  claim sum_of(sums).is_worth(sum_of(a).plus(sum_of(b)))

  if sums.size > 0 {
    last = sums.size - 1
    sum_of_sums(sums[..last], a[..last], b[..last])
    equal_sums(
      sum_of(sums[..last]),
      sums[last],
      sum_of(a[..last]).plus(sum_of(b[..last])),
      a[last].plus(b[last]),
    )
    plus_swaps(sum_of(a[..last]), sum_of(b[..last]), a[last], b[last])
  }
}

proof fn plus_swaps(a: Fraction, b: Fraction, c: Fraction, d: Fraction) {
  claim a.plus(b).plus(c.plus(d)) == a.plus(c).plus(b.plus(d))
}

internal proof fn same_rest(a: Fraction, rest: Fraction, other_a: Fraction, other_rest: Fraction) {
  require a.is_worth(other_a), a.plus(rest).is_worth(other_a.plus(other_rest))

  claim rest.is_worth(other_rest)

  worth_chain(rest, a.plus(rest).minus(a), other_a.plus(other_rest).minus(other_a))
}

internal proof fn one_rounding(exact: Fraction, count: Int, rounding: Round) {
  require big.is_rounded_quotient(count, exact.top, exact.bottom, rounding)

  claim count == exact.rounded(rounding)
}
