// Why a statement's lines add up.
part of statement

proof fn sum_in_steps(values: [Ratio], step: Ratio, sum: Ratio, target: Int) {
  spec factor = step.fraction().inverse()

  require step.fraction().top > 0, sum.fraction().is_worth(sum_of(fractions(values)))
  require sum.fraction().times(factor).is_near(target)

  claim sum_of(in_steps(values, step)).is_near(target)

  fraction.scaled_sum(in_steps(values, step), fractions(values), factor)
  fraction.product_step(
    sum_of(in_steps(values, step)),
    sum_of(fractions(values)),
    sum.fraction(),
    factor,
  )
  fraction.equally_near(sum.fraction().times(factor), sum_of(in_steps(values, step)), target)
}

proof fn lines_add_up(total: Rounded, lines: [Rounded], tender: Tender) {
  spec exact = sum_of(lines.map(line => line.exact.fraction()))
  spec paid = sum_of(lines.map(line => line.payable.fraction()))
  spec left = sum_of(lines.map(line => line.remainder.fraction()))

  require total.is_payable(tender), total.exact.fraction().is_worth(exact)
  require every line in lines {
    line.is_payable(tender) and line.exact.currency == total.exact.currency
  }

  require lines.map(line => line.paid_steps(tender)).sum() == total.paid_steps(tender)

  claim total.payable.fraction().is_worth(paid) and total.remainder.fraction().is_worth(left)

  spec step = total.exact.currency.step(tender).fraction()
  spec counts = lines.map(line => line.paid_steps(tender))
  fraction.sum_of_multiples(lines.map(line => line.payable.fraction()), counts, step)
  fraction.made_of_steps(total.payable.fraction(), step)
  fraction.worth_chain(total.payable.fraction(), step.times(whole(counts.sum())), paid)
  fraction.sum_of_sums(
    lines.map(line => line.exact.fraction()),
    lines.map(line => line.payable.fraction()),
    lines.map(line => line.remainder.fraction()),
  )
  fraction.worth_chain(
    total.payable.fraction().plus(total.remainder.fraction()),
    total.exact.fraction(),
    exact,
  )
  fraction.worth_chain(
    total.payable.fraction().plus(total.remainder.fraction()),
    exact,
    paid.plus(left),
  )
  fraction.same_rest(total.payable.fraction(), total.remainder.fraction(), paid, left)
}

proof fn shares_make_the_amount(
  statement: Statement,
  amount: Amount,
  weights: [Ratio],
  sum: Ratio,
  factor: Fraction,
) {
  spec all = sum_of(fractions(weights))
  spec plain = amount.fraction().times(all.inverse())
  spec shares = statement.lines.map(line => line.exact.fraction())

  require sum.fraction().top > 0, sum.fraction().is_worth(all)
  require factor.is_worth(amount.fraction().times(sum.fraction().inverse()))
  require statement.lines.size == weights.size
  require every at, line in statement.lines {
    line.exact.fraction().is_worth(factor.times(weights[at].fraction()))
  }

  claim statement.total.exact.value == amount.value
  claim every at, line in statement.lines {
    line.exact.fraction().is_worth(weights[at].fraction().times(plain))
  }

  prove all.top > 0
  fraction.product_step(factor, sum.fraction().inverse(), all.inverse(), amount.fraction())
  prove every at in 0..weights.size {
    shares[at].is_worth(weights[at].fraction().times(plain))
  } by {
    fraction.product_step(shares[at], factor, plain, weights[at].fraction())
  }

  fraction.scaled_sum(shares, fractions(weights), plain)
  fraction.worth_chain(sum_of(shares), all.times(plain), amount.fraction())
  fraction.worth_chain(statement.total.exact.fraction(), sum_of(shares), amount.fraction())
  statement.total.exact.value.equals_by_value(amount.value)
}
