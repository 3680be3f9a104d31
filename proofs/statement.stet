// Why a statement's lines add up, and why it has only one total.
part of statement

proof fn sum_in_steps(values: [Ratio], step: Ratio, sum: Ratio, target: Int) {
  spec factor = step.fraction().inverse()

  require step.fraction().top > 0, sum.fraction().is_worth(sum_of(fractions(values)))
  require sum.fraction().times(factor).is_near(target)

  claim sum_of(in_steps(values, step)).is_near(target)

  fraction.scaled_sum(in_steps(values, step), fractions(values), factor)
  fraction.product_step(
    sum_of(in_steps(values, step)),
    sum_of(fractions(values)),
    sum.fraction(),
    factor,
  )
  fraction.equally_near(sum.fraction().times(factor), sum_of(in_steps(values, step)), target)
}

proof fn goes_alone(value: Fraction, step: Fraction, rounding: Round, count: Int, paid: Fraction) {
  spec exact = value.times(step.inverse())

  require value.bottom > 0, step.top > 0, paid.is_worth(step.times(whole(count)))
  require big.is_rounded_quotient(count, exact.top, exact.bottom, rounding)

  claim (leaning_alone(exact, rounding) is :upward) == value.is_below(paid)
  claim (leaning_alone(exact, rounding) is :downward) == paid.is_below(value)

  fraction.one_rounding(exact, count, rounding)
  fraction.same_order(paid, step.times(whole(count)), value)
}

proof fn lines_add_up(total: Rounded, lines: [Rounded], tender: Tender) {
  spec exact = sum_of(lines.map(line => line.exact.fraction()))
  spec paid = sum_of(lines.map(line => line.payable.fraction()))
  spec left = sum_of(lines.map(line => line.remainder.fraction()))

  require total.is_payable(tender), total.exact.fraction().is_worth(exact)
  require every line in lines {
    line.is_payable(tender) and line.exact.currency == total.exact.currency
  }

  require lines.map(line => line.paid_steps(tender)).sum() == total.paid_steps(tender)

  claim total.payable.fraction().is_worth(paid) and total.remainder.fraction().is_worth(left)

  spec step = total.exact.currency.step_fraction(tender)
  spec counts = lines.map(line => line.paid_steps(tender))
  fraction.sum_of_multiples(lines.map(line => line.payable.fraction()), counts, step)
  fraction.worth_chain(total.payable.fraction(), step.times(whole(counts.sum())), paid)
  fraction.sum_of_sums(
    lines.map(line => line.exact.fraction()),
    lines.map(line => line.payable.fraction()),
    lines.map(line => line.remainder.fraction()),
  )
  fraction.same_rest(total.payable.fraction(), total.remainder.fraction(), paid, left)
}

proof fn shares_make_the_amount(
  statement: Statement,
  amount: Amount,
  weights: [Ratio],
  sum: Ratio,
  factor: Fraction,
) {
  spec all = sum_of(fractions(weights))
  spec plain = amount.fraction().times(all.inverse())
  spec shares = statement.lines.map(line => line.exact.fraction())

  require sum.fraction().top > 0, sum.fraction().is_worth(all)
  require factor.is_worth(amount.fraction().times(sum.fraction().inverse()))
  require statement.lines.size == weights.size
  require every at, line in statement.lines {
    line.exact.fraction().is_worth(factor.times(weights[at].fraction()))
  }

  claim statement.total.exact.value == amount.value
  claim every at, line in statement.lines {
    line.exact.fraction().is_worth(weights[at].fraction().times(plain))
  }

  fraction.product_step(factor, sum.fraction().inverse(), all.inverse(), amount.fraction())
  prove every at in 0..weights.size {
    shares[at].is_worth(weights[at].fraction().times(plain))
  } by {
    fraction.product_step(shares[at], factor, plain, weights[at].fraction())
  }

  fraction.scaled_sum(shares, fractions(weights), plain)
  fraction.worth_chain(sum_of(shares), all.times(plain), amount.fraction())
  fraction.worth_chain(statement.total.exact.fraction(), sum_of(shares), amount.fraction())
  statement.total.exact.value.equals_by_value(amount.value)
}

internal proof fn same_exact_total(
  a: Statement,
  b: Statement,
  results: [Rounded],
  currency: Currency,
) {
  require a.lists(results, currency), b.lists(results, currency)

  claim a.total.exact == b.total.exact

  spec terms = a.lines.map(line => line.exact.fraction())
  prove terms == b.lines.map(line => line.exact.fraction())
  fraction.worth_chain(a.total.exact.fraction(), sum_of(terms), b.total.exact.fraction())
  a.total.exact.value.equals_by_value(b.total.exact.value)
}

internal proof fn same_figures(a: Rounded, b: Rounded, rounding: Round, tender: Tender) {
  require a.exact == b.exact, a.exchanges == b.exchanges
  require a.is_rounded(rounding, tender), b.is_rounded(rounding, tender)

  claim a == b

  spec step = a.exact.currency.step_fraction(tender)
  spec (paid, left) = (b.payable.fraction(), b.remainder.fraction())
  fraction.one_rounding(a.exact.in_steps(tender), a.paid_steps(tender), rounding)
  fraction.one_rounding(a.exact.in_steps(tender), b.paid_steps(tender), rounding)
  fraction.made_of_steps(a.payable.fraction(), step)
  fraction.worth_chain(a.payable.fraction(), step.times(whole(a.paid_steps(tender))), paid)
  fraction.same_rest(a.payable.fraction(), a.remainder.fraction(), paid, left)
  a.payable.value.equals_by_value(b.payable.value)
  a.remainder.value.equals_by_value(b.remainder.value)
}
