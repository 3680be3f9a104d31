// Laws about several calls. This file is only here for its proofs, and users can't import it.
import ./amount { Amount }
import ./apportion { is_as_good, is_choice }
import ./currency { Currency, Tender }
import ./fraction { Fraction }
import ./quote { Quote }
import ./rates { NoQuote, Rates, round_trip_rates }
import ./ratio { Ratio }
import ./rounded { Rounded }
import ./statement {
  Statement, giving_way, is_opposite, leanings_of, mirrored, undoes, undoes_line,
}
import ./total { Total }
import ./weights { fault_of }

// `==` on amounts goes by what they're worth, however each was worked out.
pub proof fn amounts_equal_by_value(a: Amount, b: Amount) {
  claim (a == b) == (a.currency == b.currency and a.fraction().is_worth(b.fraction()))

  a.value.equals_by_value(b.value)
}

// Two declarations are one currency exactly when their codes and their units' values agree.
pub proof fn currencies_equal_by_value(a: Currency, b: Currency) {
  claim (a == b)
    == (a.code == b.code
      and a.unit.fraction().is_worth(b.unit.fraction())
      and a.cash_unit.fraction().is_worth(b.cash_unit.fraction()))

  a.unit.equals_by_value(b.unit)
}

// A number that's saved as text, as a remainder may be, comes back the same.
pub fn print_and_read(number: Ratio) -> Ratio {
  claim succeeds and result == number

  text = "{number}"
  back = Ratio.parse(text)
  proof back.equals_by_value(number)
  back
}

// The order of adding leaves no trace in a total's parts.
pub proof fn equal_totals_list_alike(a: Total, b: Total) {
  require a == b

  claim a.parts() == b.parts()

  total.one_listing(a, b, a.parts(), b.parts())
}

// Nobody makes money by changing it there and back.
pub fn there_and_back(quote: Quote, start: Amount) -> Amount? {
  claim (result is not none) == (start.currency == quote.base or start.currency == quote.counter)
  claim if result is some(back) { back.currency == start.currency }
  claim if result is some(back) and start.fraction().top >= 0 {
    not start.fraction().is_below(back.fraction())
  }

  prove start.fraction().bottom > 0
  there = try quote.exchange(start)
  back = try quote.exchange(there.received)

  spec buy = quote.buy.fraction()
  spec undo_sell = quote.sell.fraction().inverse()
  spec (first, second) = if there.side is :buy { (buy, undo_sell) } else { (undo_sell, buy) }
  proof fraction.product_step(
    back.received.fraction(),
    there.received.fraction(),
    start.fraction().times(first),
    second,
  )
  proof fraction.no_gain(start.fraction(), first, second, back.received.fraction())

  back.received
}

// Nor by converting it there and back the same way, directly or through a middle currency. What
// comes back is between zero and the start. So a negative amount shrinks too (see NOTES.md).
pub fn convert_there_and_back(
  rates: Rates,
  start: Amount,
  to: Currency,
  rounding: Round,
  tender: Tender,
  via: Currency?,
) -> Amount fails NoQuote {
  claim succeeds == rates.can_convert(start.currency, to, via)
  claim if succeeds { result.currency == start.currency }
  claim if succeeds { result.fraction().is_between_zero_and(start.fraction()) }

  there = rates.convert(start, to, rounding, tender, via).exact
  back = rates.convert(there, start.currency, rounding, tender, via).exact

  spec out = rates.way_rate(start.currency, to, via)
  spec home = rates.way_rate(to, start.currency, via)
  proof round_trip_rates(rates, start, there, via)
  proof fraction.product_step(back.fraction(), there.fraction(), start.fraction().times(out), home)
  proof fraction.shrinks(start.fraction(), out, home, back.fraction())

  back
}

// If both payments are rounded down, the money that's really paid can't grow either.
pub fn pay_there_and_back(
  rates: Rates,
  start: Amount,
  to: Currency,
  tender_there: Tender,
  tender_back: Tender,
  via: Currency?,
) -> Amount fails NoQuote {
  claim succeeds == rates.can_convert(start.currency, to, via)
  claim if succeeds { result.currency == start.currency }
  claim if succeeds and start.fraction().top >= 0 {
    not start.fraction().is_below(result.fraction())
  }

  there = rates.convert(start, to, :floor, tender_there, via)
  back = rates.convert(there.payable, start.currency, :floor, tender_back, via)

  spec out = rates.way_rate(start.currency, to, via)
  spec home = rates.way_rate(to, start.currency, via)
  proof round_trip_rates(rates, start, there.payable, via)

  // Neither payment is above its exact amount.
  proof floor_pays_no_more(there, tender_there, rates.worth(start, to, via))
  proof floor_pays_no_more(back, tender_back, rates.worth(there.payable, start.currency, via))
  proof fraction.no_gain_with_losses(
    start.fraction(),
    out,
    there.payable.fraction(),
    home,
    back.payable.fraction(),
  )

  back.payable
}

proof fn floor_pays_no_more(rounded: Rounded, tender: Tender, worth: Fraction) {
  require rounded.is_rounded(:floor, tender), rounded.exact.fraction().is_worth(worth)

  claim rounded.payable.fraction().bottom > 0 and not worth.is_below(rounded.payable.fraction())

  // Without this step, the search is slow.
  prove rounded.exact.fraction().bottom > 0 and rounded.payable.fraction().bottom > 0

  fraction.fewer_steps(
    rounded.exact.fraction(),
    rounded.payable.fraction(),
    rounded.exact.currency.step_fraction(tender),
  )
  fraction.same_order(rounded.exact.fraction(), worth, rounded.payable.fraction())
}

// No other way to pay the lines of a statement or a split, each just below or just above its exact
// amount, adds up to the payable total and is better. `other` counts units, or coins for cash.
pub proof fn lines_move_least(made: Statement, rounding: Round, tender: Tender, other: [Int]) {
  require made.is_rounded(rounding, tender, balancing: none)
  require is_choice(other, made.lines_in_steps(tender)),
    other.sum() == made.total.paid_steps(tender)

  claim is_as_good(made.paid_steps(tender), other, made.lines_in_steps(tender))

  spec leanings = leanings_of(made.lines_in_steps(tender), rounding, none)
  apportion.is_the_best(leanings, made.paid_steps(tender), other, made.lines_in_steps(tender))
}

// A refund at the same quotes cancels its charge's exact amount, however either is rounded. With
// floor and ceiling swapped, it cancels the payable amount too.
pub fn refund_and_charge(
  rates: Rates,
  amount: Amount,
  to: Currency,
  rounding: Round,
  refund_rounding: Round,
  tender: Tender,
  via: Currency?,
) -> (Rounded, Rounded) fails NoQuote {
  claim succeeds == rates.can_convert(amount.currency, to, via)
  claim if succeeds { is_opposite(result.0.exact, result.1.exact) }
  claim if succeeds and refund_rounding == mirrored(rounding) { undoes_line(result.0, result.1) }

  charged = rates.convert(amount, to, rounding, tender, via)
  returned = amount.neg()
  refunded = rates.convert(returned, to, refund_rounding, tender, via)

  spec worth = rates.worth(amount, to, via)
  proof fraction.worth_chain(
    refunded.exact.fraction(),
    worth.negated(),
    charged.exact.fraction().negated(),
  )
  proof statement.opposite_roundings(refunded, charged, rounding, tender)

  (refunded, charged)
}

// A full refund undoes each line of a statement, and its total.
pub proof fn refund_undoes_statement(
  charges: [Rounded],
  refunds: [Rounded],
  currency: Currency,
  rounding: Round,
  tender: Tender,
) {
  require refunds.size == charges.size,
    every charge in charges { charge.exact.currency == currency }
  require every at, refund in refunds { is_opposite(refund.exact, charges[at].exact) }

  spec charged = Statement.of(charges, currency, rounding, tender)
  spec refunded = Statement.of(refunds, currency, mirrored(rounding), tender)

  claim undoes(refunded, charged)

  statement.opposite_lines_undo(refunded, charged, rounding, tender, none)
}

// And each share of a split.
pub proof fn refund_undoes_split(
  amount: Amount,
  weights: [Ratio],
  rounding: Round,
  tender: Tender,
) {
  require fault_of(weights) is none

  spec charged = amount.split(weights, rounding, tender)
  spec refunded = amount.neg().split(weights, mirrored(rounding), tender)

  claim undoes(refunded, charged)

  statement.opposite_shares(refunded, charged, amount.neg(), amount, weights)
  statement.opposite_lines_undo(refunded, charged, rounding, tender, none)
}

// Naming a balancing line never changes a statement's total.
pub proof fn balancing_keeps_the_total(
  results: [Rounded],
  currency: Currency,
  rounding: Round,
  balancing: Int,
  tender: Tender,
) {
  require 0 <= balancing < results.size, every given in results { given.exact.currency == currency }

  spec plain = Statement.of(results, currency, rounding, tender)
  spec balanced = Statement.balanced(results, currency, rounding, balancing, tender)

  claim balanced.total == plain.total

  statement.same_exact_total(balanced, plain, results, currency)
  statement.same_figures(balanced.total, plain.total, rounding, tender)
}

// Nor a split's.
pub proof fn balancing_keeps_a_splits_total(
  amount: Amount,
  weights: [Ratio],
  rounding: Round,
  balancing: Int,
  tender: Tender,
) {
  require fault_of(weights) is none, 0 <= balancing < weights.size

  spec plain = amount.split(weights, rounding, tender)
  spec balanced = amount.split_balanced(weights, rounding, balancing, tender)

  claim balanced.total == plain.total

  statement.same_figures(balanced.total, plain.total, rounding, tender)
}

// A full refund that names the same balancing line undoes each line too.
pub proof fn refund_undoes_balanced_statement(
  charges: [Rounded],
  refunds: [Rounded],
  currency: Currency,
  rounding: Round,
  balancing: Int,
  tender: Tender,
) {
  require refunds.size == charges.size, 0 <= balancing < charges.size
  require every charge in charges { charge.exact.currency == currency }
  require every at, refund in refunds { is_opposite(refund.exact, charges[at].exact) }

  spec charged = Statement.balanced(charges, currency, rounding, balancing, tender)
  spec refunded = Statement.balanced(refunds, currency, mirrored(rounding), balancing, tender)

  claim undoes(refunded, charged)

  statement.opposite_lines_undo(refunded, charged, rounding, tender, balancing)
}

pub proof fn refund_undoes_balanced_split(
  amount: Amount,
  weights: [Ratio],
  rounding: Round,
  balancing: Int,
  tender: Tender,
) {
  require fault_of(weights) is none, 0 <= balancing < weights.size

  spec charged = amount.split_balanced(weights, rounding, balancing, tender)
  spec refunded = amount.neg().split_balanced(weights, mirrored(rounding), balancing, tender)

  claim undoes(refunded, charged)

  statement.opposite_shares(refunded, charged, amount.neg(), amount, weights)
  statement.opposite_lines_undo(refunded, charged, rounding, tender, balancing)
}

// Whenever the difference is less than a unit or coin from the balancing line's exact amount, that
// line takes it, and every other line is rounded by itself in the way named.
pub proof fn balancing_line_takes_the_difference(
  made: Statement,
  rounding: Round,
  balancing: Int,
  tender: Tender,
) {
  require 0 <= balancing < made.lines.size, made.is_rounded(rounding, tender, balancing)

  spec alone = made.lines_in_steps(tender).map(exact => exact.rounded(rounding))
  spec difference = made.total.paid_steps(tender) - (alone.sum() - alone[balancing])

  require made.lines_in_steps(tender)[balancing].is_near(difference)

  claim made.lines[balancing].paid_steps(tender) == difference
  claim every at, line in made.lines { at == balancing or line.is_rounded(rounding, tender) }

  spec asked = alone.with_item_at(balancing, difference)
  statement.none_gives_way(
    made.paid_steps(tender),
    asked,
    made.lines_in_steps(tender),
    rounding,
    balancing,
  )
  prove every at, line in made.lines { line.paid_steps(tender) == asked[at] }
}

// In any case, no other way to pay the lines, each just below or just above its exact amount, adds
// up and takes fewer of the other lines from their own rounding.
pub proof fn fewest_lines_give_way(
  made: Statement,
  rounding: Round,
  balancing: Int,
  tender: Tender,
  other: [Int],
) {
  spec exact = made.lines_in_steps(tender)

  require made.is_rounded(rounding, tender, balancing)
  require is_choice(other, exact), other.sum() == made.total.paid_steps(tender)

  claim giving_way(made.paid_steps(tender), exact, rounding, balancing).sum()
    <= giving_way(other, exact, rounding, balancing).sum()

  statement.fewest_give_way(made.paid_steps(tender), other, exact, rounding, balancing)
}
