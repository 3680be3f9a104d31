// A full refund undoes its charge.
part of proved

// Whether each figure of `refund` is the opposite of the same figure of `charge`.
pub spec fn undoes(refund: Statement, charge: Statement) -> Bool {
  undoes_line(refund.total, charge.total)
    and refund.lines.size == charge.lines.size
    and every at, line in refund.lines { undoes_line(line, charge.lines[at]) }
}

pub spec fn undoes_line(refund: Rounded, charge: Rounded) -> Bool {
  is_opposite(refund.exact, charge.exact)
    and is_opposite(refund.payable, charge.payable)
    and is_opposite(refund.remainder, charge.remainder)
}

pub spec fn is_opposite(a: Amount, b: Amount) -> Bool {
  a.currency == b.currency and a.fraction().is_worth(b.fraction().negated())
}

// The way to round a refund.
pub spec fn mirrored(rounding: Round) -> Round {
  match rounding {
    :floor => :ceiling
    :ceiling => :floor
    else => rounding
  }
}

// A refund at the same quotes cancels its charge's exact amount, however either is rounded. With
// floor and ceiling swapped, it cancels the payable amount too.
pub fn refund_and_charge(
  rates: Rates,
  amount: Amount,
  to: Currency,
  rounding: Round,
  refund_rounding: Round,
  tender: Tender,
  via: Currency?,
) -> (Rounded, Rounded) fails NoQuote {
  claim succeeds == rates.can_convert(amount.currency, to, via)
  claim if succeeds { is_opposite(result.0.exact, result.1.exact) }
  claim if succeeds and refund_rounding == mirrored(rounding) { undoes_line(result.0, result.1) }

  charged = rates.convert(amount, to, rounding, tender, via)
  returned = amount.neg()
  refunded = rates.convert(returned, to, refund_rounding, tender, via)

  spec worth = rates.worth(amount, to, via)
  proof fraction.worth_chain(
    refunded.exact.fraction(),
    worth.negated(),
    charged.exact.fraction().negated(),
  )
  proof opposite_roundings(refunded, charged, rounding, tender)

  (refunded, charged)
}

// A full refund undoes each line of a statement, and its total.
pub proof fn refund_undoes_statement(
  charges: [Rounded],
  refunds: [Rounded],
  currency: Currency,
  rounding: Round,
  tender: Tender,
) {
  require refunds.size == charges.size,
    every charge in charges { charge.exact.currency == currency }
  require every at, refund in refunds { is_opposite(refund.exact, charges[at].exact) }

  spec charged = Statement.of(charges, currency, rounding, tender)
  spec refunded = Statement.of(refunds, currency, mirrored(rounding), tender)

  claim undoes(refunded, charged)

  opposite_lines_undo(refunded, charged, rounding, tender, none)
}

// And each share of a split.
pub proof fn refund_undoes_split(
  amount: Amount,
  weights: [Ratio],
  rounding: Round,
  tender: Tender,
) {
  require fault_of(weights) is none

  spec charged = amount.split(weights, rounding, tender)
  spec refunded = amount.neg().split(weights, mirrored(rounding), tender)

  claim undoes(refunded, charged)

  opposite_shares(refunded, charged, amount.neg(), amount, weights)
  opposite_lines_undo(refunded, charged, rounding, tender, none)
}

// A full refund that names the same balancing line undoes each line too.
pub proof fn refund_undoes_balanced_statement(
  charges: [Rounded],
  refunds: [Rounded],
  currency: Currency,
  rounding: Round,
  balancing: Int,
  tender: Tender,
) {
  require refunds.size == charges.size, 0 <= balancing < charges.size
  require every charge in charges { charge.exact.currency == currency }
  require every at, refund in refunds { is_opposite(refund.exact, charges[at].exact) }

  spec charged = Statement.balanced(charges, currency, rounding, balancing, tender)
  spec refunded = Statement.balanced(refunds, currency, mirrored(rounding), balancing, tender)

  claim undoes(refunded, charged)

  opposite_lines_undo(refunded, charged, rounding, tender, balancing)
}

// And each share of a split that does.
pub proof fn refund_undoes_balanced_split(
  amount: Amount,
  weights: [Ratio],
  rounding: Round,
  balancing: Int,
  tender: Tender,
) {
  require fault_of(weights) is none, 0 <= balancing < weights.size

  spec charged = amount.split_balanced(weights, rounding, balancing, tender)
  spec refunded = amount.neg().split_balanced(weights, mirrored(rounding), balancing, tender)

  claim undoes(refunded, charged)

  opposite_shares(refunded, charged, amount.neg(), amount, weights)
  opposite_lines_undo(refunded, charged, rounding, tender, balancing)
}
