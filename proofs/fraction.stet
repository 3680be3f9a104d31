// Facts about fractions that the package's proofs use.
part of fraction

internal proof fn counts_steps(total: Fraction, step: Fraction, count: Int) {
  require step.top > 0, total.is_worth(step.times(whole(count)))

  claim total.is_multiple_of(step) and total.steps(step) == count
}

// A number has the same place in the order however it's written.
internal proof fn same_order(a: Fraction, b: Fraction, limit: Fraction) {
  require a.is_worth(b), limit.bottom > 0

  claim a.is_below(limit) == b.is_below(limit)
}

internal proof fn worth_chain(a: Fraction, b: Fraction, c: Fraction) {
  require a.is_worth(b), b.is_worth(c)

  claim a.is_worth(c)
}

internal proof fn equal_sums(a: Fraction, b: Fraction, other_a: Fraction, other_b: Fraction) {
  require a.is_worth(other_a), b.is_worth(other_b)

  claim a.plus(b).is_worth(other_a.plus(other_b))
}

internal proof fn same_multiple(
  total: Fraction,
  step: Fraction,
  other_total: Fraction,
  other_step: Fraction,
) {
  require total.is_worth(other_total), step.is_worth(other_step)

  claim if total.is_multiple_of(step) { other_total.is_multiple_of(other_step) }

  if total.is_multiple_of(step) {
    count = total.steps(step)
    prove total.top * step.bottom == count * total.bottom * step.top
    counts_steps(other_total, other_step, count)
  }
}

// A multiple of a multiple is a multiple.
internal proof fn multiple_chain(total: Fraction, coin: Fraction, unit: Fraction) {
  require total.bottom > 0, coin.bottom > 0, unit.bottom > 0
  require total.is_multiple_of(coin), coin.is_multiple_of(unit)

  claim total.is_multiple_of(unit)

  coins = total.steps(coin)
  units = coin.steps(unit)
  prove total.top * coin.bottom == coins * total.bottom * coin.top
  prove coin.top * unit.bottom == units * coin.bottom * unit.top
  prove total.is_worth(unit.times(whole(coins * units)))
}

// If a count of steps is off by less than one, then what's left over is less than a step.
internal proof fn within_a_step(
  exact: Fraction,
  step: Fraction,
  count: Int,
  paid: Fraction,
  left: Fraction,
) {
  require exact.bottom > 0, step.top > 0
  require paid.is_worth(step.times(whole(count))), left.is_worth(exact.minus(paid))
  require (count * exact.bottom * step.top - exact.top * step.bottom).abs()
    < exact.bottom * step.top

  claim left.is_below(step) and left.negated().is_below(step)

  plain = exact.minus(step.times(whole(count)))
  equal_sums(exact, paid.negated(), exact, step.times(whole(count)).negated())
  worth_chain(left, exact.minus(paid), plain)
  prove plain.is_below(step) and plain.negated().is_below(step)
}

internal proof fn adds_back(exact: Fraction, paid: Fraction, left: Fraction) {
  require exact.bottom > 0, paid.bottom > 0, left.is_worth(exact.minus(paid))

  claim paid.plus(left).is_worth(exact)
}

internal proof fn sum_step(
  sum: Fraction,
  a: Fraction,
  b: Fraction,
  other_a: Fraction,
  other_b: Fraction,
) {
  require sum.is_worth(a.plus(b)), a.is_worth(other_a), b.is_worth(other_b)

  claim sum.is_worth(other_a.plus(other_b))
}

internal proof fn product_step(
  product: Fraction,
  a: Fraction,
  other_a: Fraction,
  factor: Fraction,
) {
  require product.is_worth(a.times(factor)), a.is_worth(other_a)

  claim product.is_worth(other_a.times(factor))
}

// Two factors whose product is at most one can't make an amount grow.
internal proof fn no_gain(start: Fraction, first: Fraction, second: Fraction, end: Fraction) {
  require start.bottom > 0, end.is_worth(start.times(first).times(second))
  require first.top * second.top <= first.bottom * second.bottom

  claim if start.top >= 0 { not start.is_below(end) }

  prove if start.top >= 0 { not start.is_below(start.times(first).times(second)) }
}

internal proof fn shrinks(start: Fraction, first: Fraction, second: Fraction, end: Fraction) {
  require start.bottom > 0, end.is_worth(start.times(first).times(second))
  require first.top > 0, second.top > 0, first.top * second.top <= first.bottom * second.bottom

  claim end.is_between_zero_and(start)

  no_gain(start.negated(), first, second, end.negated())
}

// Nor can they if something is dropped after each.
internal proof fn no_gain_with_losses(
  start: Fraction,
  first: Fraction,
  middle: Fraction,
  second: Fraction,
  end: Fraction,
) {
  require start.bottom > 0, first.bottom > 0, middle.bottom > 0, second.bottom > 0, end.bottom > 0
  require not start.times(first).is_below(middle), not middle.times(second).is_below(end)
  require second.top > 0, first.top * second.top <= first.bottom * second.bottom

  claim if start.top >= 0 { not start.is_below(end) }

  lossless = start.times(first).times(second)
  prove not lossless.is_below(middle.times(second))
  no_gain(start, first, second, lossless)
}

internal proof fn fewer_steps(exact: Fraction, paid: Fraction, step: Fraction) {
  require exact.bottom > 0, paid.bottom > 0, step.bottom > 0, paid.is_multiple_of(step)
  require paid.steps(step) * exact.bottom * step.top <= exact.top * step.bottom

  claim not exact.is_below(paid)
}

// A sum can be worked out over a factor that the two bottoms share.
internal proof fn shared_bottom(
  a: Fraction,
  b: Fraction,
  shared: Int,
  a_rest: Int,
  b_rest: Int,
  sum: Fraction,
) {
  require a_rest > 0, b_rest > 0, a.bottom == a_rest * shared, b.bottom == b_rest * shared
  require sum.is_worth(Fraction { top: a.top * b_rest + b.top * a_rest, bottom: shared })

  claim Fraction { top: sum.top, bottom: sum.bottom * a_rest * b_rest }.is_worth(a.plus(b))
}
