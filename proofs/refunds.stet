// Why a refund undoes a rounding, and each line of a statement.
part of proved

proof fn opposite_lines_undo(
  refund: Statement,
  charge: Statement,
  rounding: Round,
  tender: Tender,
  balancing: Int?,
) {
  require refund.is_rounded(mirrored(rounding), tender, balancing),
    charge.is_rounded(rounding, tender, balancing)
  require refund.total.exact.currency == charge.total.exact.currency,
    refund.lines.size == charge.lines.size
  require every at, line in refund.lines { is_opposite(line.exact, charge.lines[at].exact) }

  claim undoes(refund, charge)

  spec refunds = refund.lines.map(line => line.exact.fraction())
  spec charges = charge.lines.map(line => line.exact.fraction())
  fraction.scaled_sum(refunds, charges, whole(-1))
  fraction.worth_chain(refund.total.exact.fraction(), sum_of(refunds), sum_of(charges).negated())
  fraction.worth_chain(
    refund.total.exact.fraction(),
    sum_of(charges).negated(),
    charge.total.exact.fraction().negated(),
  )
  opposite_steps(refund.total.exact, charge.total.exact, tender)
  rounds_to_opposite(
    refund.total.paid_steps(tender),
    charge.total.paid_steps(tender),
    charge.total.exact.in_steps(tender),
    rounding,
  )
  opposite_figures(refund.total, charge.total, tender)

  prove every at in 0..charge.lines.size {
    refund.lines_in_steps(tender)[at] == charge.lines_in_steps(tender)[at].negated()
  } by {
    opposite_steps(refund.lines[at].exact, charge.lines[at].exact, tender)
  }

  spec leanings = leanings_of(charge.lines_in_steps(tender), rounding, balancing)
  spec refund_leanings = leanings_of(refund.lines_in_steps(tender), mirrored(rounding), balancing)
  prove every at in 0..charge.lines.size {
    refund_leanings[at].priority == -leanings[at].priority
  } by {
    opposite_leaning(charge.lines_in_steps(tender)[at], rounding)
  }

  apportion.opposite_counts(
    refund.paid_steps(tender),
    refund.lines_in_steps(tender),
    refund_leanings,
    charge.paid_steps(tender),
    charge.lines_in_steps(tender),
    leanings,
  )
  prove every at, line in refund.lines { undoes_line(line, charge.lines[at]) } by {
    prove refund.paid_steps(tender)[at] == -charge.paid_steps(tender)[at]
    opposite_figures(line, charge.lines[at], tender)
  }
}

proof fn opposite_roundings(refund: Rounded, charge: Rounded, rounding: Round, tender: Tender) {
  require is_opposite(refund.exact, charge.exact)
  require charge.is_rounded(rounding, tender)

  claim if refund.is_rounded(mirrored(rounding), tender) { undoes_line(refund, charge) }

  if refund.is_rounded(mirrored(rounding), tender) {
    opposite_steps(refund.exact, charge.exact, tender)
    rounds_to_opposite(
      refund.paid_steps(tender),
      charge.paid_steps(tender),
      charge.exact.in_steps(tender),
      rounding,
    )
    opposite_figures(refund, charge, tender)
  }
}

proof fn opposite_steps(a: Amount, b: Amount, tender: Tender) {
  require is_opposite(a, b)

  claim a.in_steps(tender) == b.in_steps(tender).negated()

  divisors.coprime_factors(-b.fraction().top, -1, b.fraction().bottom, 1)
  divisors.one_lowest_form(
    a.fraction().top,
    a.fraction().bottom,
    -b.fraction().top,
    b.fraction().bottom,
  )
}

proof fn rounds_to_opposite(refund: Int, charge: Int, exact: Fraction, rounding: Round) {
  require big.is_rounded_quotient(charge, exact.top, exact.bottom, rounding)
  require big.is_rounded_quotient(refund, -exact.top, exact.bottom, mirrored(rounding))

  claim refund == -charge
}

proof fn opposite_leaning(exact: Fraction, rounding: Round) {
  require exact.bottom > 0

  claim leaning_alone(exact.negated(), mirrored(rounding)).priority
    == -leaning_alone(exact, rounding).priority
}

proof fn opposite_figures(refund: Rounded, charge: Rounded, tender: Tender) {
  require is_opposite(refund.exact, charge.exact),
    refund.is_payable(tender),
    charge.is_payable(tender)
  require refund.paid_steps(tender) == -charge.paid_steps(tender)

  claim undoes_line(refund, charge)

  spec step = charge.exact.currency.step_fraction(tender)
  spec (paid, left) = (charge.payable.fraction().negated(), charge.remainder.fraction().negated())
  spec both = refund.payable.fraction().plus(refund.remainder.fraction())
  fraction.worth_chain(
    refund.payable.fraction(),
    step.times(whole(refund.paid_steps(tender))),
    paid,
  )
  fraction.worth_chain(both, charge.exact.fraction().negated(), paid.plus(left))
  fraction.same_rest(refund.payable.fraction(), refund.remainder.fraction(), paid, left)
}

proof fn opposite_shares(
  refund: Statement,
  charge: Statement,
  refunded: Amount,
  charged: Amount,
  weights: [Ratio],
) {
  require refund.splits(refunded, weights), charge.splits(charged, weights)
  require refunded.currency == charged.currency, refunded.fraction() == charged.fraction().negated()

  spec for_weight_one = charged.fraction().times(sum_of(fractions(weights)).inverse())

  claim every at, line in refund.lines { is_opposite(line.exact, charge.lines[at].exact) } by {
    fraction.worth_chain(
      line.exact.fraction(),
      weights[at].fraction().times(for_weight_one).negated(),
      charge.lines[at].exact.fraction().negated(),
    )
  }
}
