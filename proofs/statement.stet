// Why a statement's lines add up, why a refund undoes them, and why it has only one total.
part of statement

proof fn sum_in_steps(values: [Ratio], step: Ratio, sum: Ratio, target: Int) {
  spec factor = step.fraction().inverse()

  require step.fraction().top > 0, sum.fraction().is_worth(sum_of(fractions(values)))
  require sum.fraction().times(factor).is_near(target)

  claim sum_of(in_steps(values, step)).is_near(target)

  fraction.scaled_sum(in_steps(values, step), fractions(values), factor)
  fraction.product_step(
    sum_of(in_steps(values, step)),
    sum_of(fractions(values)),
    sum.fraction(),
    factor,
  )
  fraction.equally_near(sum.fraction().times(factor), sum_of(in_steps(values, step)), target)
}

proof fn goes_alone(value: Fraction, step: Fraction, rounding: Round, count: Int, paid: Fraction) {
  spec exact = value.times(step.inverse())

  require value.bottom > 0, step.top > 0, paid.is_worth(step.times(whole(count)))
  require big.is_rounded_quotient(count, exact.top, exact.bottom, rounding)

  claim (leaning_alone(exact, rounding) is :upward) == value.is_below(paid)
  claim (leaning_alone(exact, rounding) is :downward) == paid.is_below(value)

  fraction.one_rounding(exact, count, rounding)
  fraction.same_order(paid, step.times(whole(count)), value)
  fraction.same_order(paid.negated(), step.times(whole(count)).negated(), value.negated())
}

proof fn lines_add_up(total: Rounded, lines: [Rounded], tender: Tender) {
  spec exact = sum_of(lines.map(line => line.exact.fraction()))
  spec paid = sum_of(lines.map(line => line.payable.fraction()))
  spec left = sum_of(lines.map(line => line.remainder.fraction()))

  require total.is_payable(tender), total.exact.fraction().is_worth(exact)
  require every line in lines {
    line.is_payable(tender) and line.exact.currency == total.exact.currency
  }

  require lines.map(line => line.paid_steps(tender)).sum() == total.paid_steps(tender)

  claim total.payable.fraction().is_worth(paid) and total.remainder.fraction().is_worth(left)

  spec step = total.exact.currency.step_fraction(tender)
  spec counts = lines.map(line => line.paid_steps(tender))
  fraction.sum_of_multiples(lines.map(line => line.payable.fraction()), counts, step)
  fraction.made_of_steps(total.payable.fraction(), step)
  fraction.worth_chain(total.payable.fraction(), step.times(whole(counts.sum())), paid)
  fraction.sum_of_sums(
    lines.map(line => line.exact.fraction()),
    lines.map(line => line.payable.fraction()),
    lines.map(line => line.remainder.fraction()),
  )
  fraction.same_rest(total.payable.fraction(), total.remainder.fraction(), paid, left)
}

proof fn shares_make_the_amount(
  statement: Statement,
  amount: Amount,
  weights: [Ratio],
  sum: Ratio,
  factor: Fraction,
) {
  spec all = sum_of(fractions(weights))
  spec plain = amount.fraction().times(all.inverse())
  spec shares = statement.lines.map(line => line.exact.fraction())

  require sum.fraction().top > 0, sum.fraction().is_worth(all)
  require factor.is_worth(amount.fraction().times(sum.fraction().inverse()))
  require statement.lines.size == weights.size
  require every at, line in statement.lines {
    line.exact.fraction().is_worth(factor.times(weights[at].fraction()))
  }

  claim statement.total.exact.value == amount.value
  claim every at, line in statement.lines {
    line.exact.fraction().is_worth(weights[at].fraction().times(plain))
  }

  fraction.product_step(factor, sum.fraction().inverse(), all.inverse(), amount.fraction())
  prove every at in 0..weights.size {
    shares[at].is_worth(weights[at].fraction().times(plain))
  } by {
    fraction.product_step(shares[at], factor, plain, weights[at].fraction())
  }

  fraction.scaled_sum(shares, fractions(weights), plain)
  fraction.worth_chain(sum_of(shares), all.times(plain), amount.fraction())
  fraction.worth_chain(statement.total.exact.fraction(), sum_of(shares), amount.fraction())
  statement.total.exact.value.equals_by_value(amount.value)
}

internal proof fn opposite_lines_undo(
  refund: Statement,
  charge: Statement,
  rounding: Round,
  tender: Tender,
  balancing: Int?,
) {
  require refund.is_rounded(mirrored(rounding), tender, balancing),
    charge.is_rounded(rounding, tender, balancing)
  require refund.total.exact.currency == charge.total.exact.currency,
    refund.lines.size == charge.lines.size
  require every at, line in refund.lines { is_opposite(line.exact, charge.lines[at].exact) }

  claim undoes(refund, charge)

  spec refunds = refund.lines.map(line => line.exact.fraction())
  spec charges = charge.lines.map(line => line.exact.fraction())
  fraction.scaled_sum(refunds, charges, whole(-1))
  fraction.worth_chain(refund.total.exact.fraction(), sum_of(refunds), sum_of(charges).negated())
  fraction.worth_chain(
    refund.total.exact.fraction(),
    sum_of(charges).negated(),
    charge.total.exact.fraction().negated(),
  )
  opposite_steps(refund.total.exact, charge.total.exact, tender)
  rounds_to_opposite(
    refund.total.paid_steps(tender),
    charge.total.paid_steps(tender),
    charge.total.exact.in_steps(tender),
    rounding,
  )
  opposite_figures(refund.total, charge.total, tender)

  prove every at in 0..charge.lines.size {
    refund.lines_in_steps(tender)[at] == charge.lines_in_steps(tender)[at].negated()
  } by {
    opposite_steps(refund.lines[at].exact, charge.lines[at].exact, tender)
  }

  spec leanings = leanings_of(charge.lines_in_steps(tender), rounding, balancing)
  spec refund_leanings = leanings_of(refund.lines_in_steps(tender), mirrored(rounding), balancing)
  prove every at in 0..charge.lines.size {
    refund_leanings[at].priority == -leanings[at].priority
  } by {
    opposite_leaning(charge.lines_in_steps(tender)[at], rounding)
  }

  apportion.opposite_counts(
    refund.paid_steps(tender),
    refund.lines_in_steps(tender),
    refund_leanings,
    charge.paid_steps(tender),
    charge.lines_in_steps(tender),
    leanings,
  )
  prove every at, line in refund.lines { undoes_line(line, charge.lines[at]) } by {
    prove refund.paid_steps(tender)[at] == -charge.paid_steps(tender)[at]
    opposite_figures(line, charge.lines[at], tender)
  }
}

internal proof fn opposite_roundings(
  refund: Rounded,
  charge: Rounded,
  rounding: Round,
  tender: Tender,
) {
  require is_opposite(refund.exact, charge.exact)
  require charge.is_rounded(rounding, tender)

  claim if refund.is_rounded(mirrored(rounding), tender) { undoes_line(refund, charge) }

  if refund.is_rounded(mirrored(rounding), tender) {
    opposite_steps(refund.exact, charge.exact, tender)
    rounds_to_opposite(
      refund.paid_steps(tender),
      charge.paid_steps(tender),
      charge.exact.in_steps(tender),
      rounding,
    )
    opposite_figures(refund, charge, tender)
  }
}

proof fn opposite_steps(a: Amount, b: Amount, tender: Tender) {
  require is_opposite(a, b)

  claim a.in_steps(tender) == b.in_steps(tender).negated()

  divisors.coprime_factors(-b.fraction().top, -1, b.fraction().bottom, 1)
  divisors.one_lowest_form(
    a.fraction().top,
    a.fraction().bottom,
    -b.fraction().top,
    b.fraction().bottom,
  )
}

proof fn rounds_to_opposite(refund: Int, charge: Int, exact: Fraction, rounding: Round) {
  require big.is_rounded_quotient(charge, exact.top, exact.bottom, rounding)
  require big.is_rounded_quotient(refund, -exact.top, exact.bottom, mirrored(rounding))

  claim refund == -charge
}

proof fn opposite_leaning(exact: Fraction, rounding: Round) {
  require exact.bottom > 0

  claim leaning_alone(exact.negated(), mirrored(rounding)).priority
    == -leaning_alone(exact, rounding).priority

  rounds_to_opposite(
    exact.negated().rounded(mirrored(rounding)),
    exact.rounded(rounding),
    exact,
    rounding,
  )
}

proof fn opposite_figures(refund: Rounded, charge: Rounded, tender: Tender) {
  require is_opposite(refund.exact, charge.exact),
    refund.is_payable(tender),
    charge.is_payable(tender)
  require refund.paid_steps(tender) == -charge.paid_steps(tender)

  claim undoes_line(refund, charge)

  spec step = charge.exact.currency.step_fraction(tender)
  spec (paid, left) = (charge.payable.fraction().negated(), charge.remainder.fraction().negated())
  spec both = refund.payable.fraction().plus(refund.remainder.fraction())
  fraction.made_of_steps(charge.payable.fraction(), step)
  fraction.worth_chain(
    refund.payable.fraction(),
    step.times(whole(refund.paid_steps(tender))),
    paid,
  )
  fraction.worth_chain(both, charge.exact.fraction().negated(), paid.plus(left))
  fraction.same_rest(refund.payable.fraction(), refund.remainder.fraction(), paid, left)
}

internal proof fn opposite_shares(
  refund: Statement,
  charge: Statement,
  refunded: Amount,
  charged: Amount,
  weights: [Ratio],
) {
  require refund.splits(refunded, weights), charge.splits(charged, weights)
  require refunded.currency == charged.currency, refunded.fraction() == charged.fraction().negated()

  spec for_weight_one = charged.fraction().times(sum_of(fractions(weights)).inverse())

  claim every at, line in refund.lines { is_opposite(line.exact, charge.lines[at].exact) } by {
    fraction.worth_chain(
      line.exact.fraction(),
      weights[at].fraction().times(for_weight_one).negated(),
      charge.lines[at].exact.fraction().negated(),
    )
  }
}

internal proof fn same_exact_total(
  a: Statement,
  b: Statement,
  results: [Rounded],
  currency: Currency,
) {
  require a.lists(results, currency), b.lists(results, currency)

  claim a.total.exact == b.total.exact

  spec terms = a.lines.map(line => line.exact.fraction())
  prove terms == b.lines.map(line => line.exact.fraction())
  fraction.worth_chain(a.total.exact.fraction(), sum_of(terms), b.total.exact.fraction())
  a.total.exact.value.equals_by_value(b.total.exact.value)
}

internal proof fn same_figures(a: Rounded, b: Rounded, rounding: Round, tender: Tender) {
  require a.exact == b.exact, a.exchanges == b.exchanges
  require a.is_rounded(rounding, tender), b.is_rounded(rounding, tender)

  claim a == b

  spec step = a.exact.currency.step_fraction(tender)
  spec (paid, left) = (b.payable.fraction(), b.remainder.fraction())
  fraction.one_rounding(a.exact.in_steps(tender), a.paid_steps(tender), rounding)
  fraction.one_rounding(a.exact.in_steps(tender), b.paid_steps(tender), rounding)
  fraction.made_of_steps(a.payable.fraction(), step)
  fraction.worth_chain(a.payable.fraction(), step.times(whole(a.paid_steps(tender))), paid)
  fraction.same_rest(a.payable.fraction(), a.remainder.fraction(), paid, left)
  a.payable.value.equals_by_value(b.payable.value)
  a.remainder.value.equals_by_value(b.remainder.value)
}
