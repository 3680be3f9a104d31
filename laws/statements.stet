// A statement's lines move as little as they can, and a balancing line spares the others.
part of proved

// No other way to pay the lines of a statement or a split, each just below or just above its exact
// amount, adds up to the payable total and is better. `other` counts units, or coins for cash.
pub proof fn lines_move_least(made: Statement, rounding: Round, tender: Tender, other: [Int]) {
  require made.is_rounded(rounding, tender, balancing: none)
  require is_choice(other, made.lines_in_steps(tender)),
    other.sum() == made.total.paid_steps(tender)

  claim is_as_good(made.paid_steps(tender), other, made.lines_in_steps(tender))

  spec leanings = leanings_of(made.lines_in_steps(tender), rounding, none)
  apportion.is_the_best(leanings, made.paid_steps(tender), other, made.lines_in_steps(tender))
}

// Naming a balancing line never changes a statement's total.
pub proof fn balancing_keeps_the_total(
  results: [Rounded],
  currency: Currency,
  rounding: Round,
  balancing: Int,
  tender: Tender,
) {
  require 0 <= balancing < results.size, every given in results { given.exact.currency == currency }

  spec plain = Statement.of(results, currency, rounding, tender)
  spec balanced = Statement.balanced(results, currency, rounding, balancing, tender)

  claim balanced.total == plain.total

  statement.same_exact_total(balanced, plain, results, currency)
  statement.same_figures(balanced.total, plain.total, rounding, tender)
}

// Nor a split's.
pub proof fn balancing_keeps_a_splits_total(
  amount: Amount,
  weights: [Ratio],
  rounding: Round,
  balancing: Int,
  tender: Tender,
) {
  require fault_of(weights) is none, 0 <= balancing < weights.size

  spec plain = amount.split(weights, rounding, tender)
  spec balanced = amount.split_balanced(weights, rounding, balancing, tender)

  claim balanced.total == plain.total

  statement.same_figures(balanced.total, plain.total, rounding, tender)
}

// Whenever the difference is less than a unit or coin from the balancing line's exact amount, that
// line takes it, and every other line is rounded by itself in the way named.
pub proof fn balancing_line_takes_the_difference(
  made: Statement,
  rounding: Round,
  balancing: Int,
  tender: Tender,
) {
  require 0 <= balancing < made.lines.size, made.is_rounded(rounding, tender, balancing)

  spec alone = made.lines_in_steps(tender).map(exact => exact.rounded(rounding))
  spec difference = made.total.paid_steps(tender) - (alone.sum() - alone[balancing])

  require made.lines_in_steps(tender)[balancing].is_near(difference)

  claim made.lines[balancing].paid_steps(tender) == difference
  claim every at, line in made.lines { at == balancing or line.is_rounded(rounding, tender) }

  spec asked = alone.with_item_at(balancing, difference)
  statement.none_gives_way(
    made.paid_steps(tender),
    asked,
    made.lines_in_steps(tender),
    rounding,
    balancing,
  )
  prove every at, line in made.lines { line.paid_steps(tender) == asked[at] }
}

// In any case, no other way to pay the lines, each just below or just above its exact amount, adds
// up and takes fewer of the other lines from their own rounding.
pub proof fn fewest_lines_give_way(
  made: Statement,
  rounding: Round,
  balancing: Int,
  tender: Tender,
  other: [Int],
) {
  spec exact = made.lines_in_steps(tender)

  require made.is_rounded(rounding, tender, balancing)
  require is_choice(other, exact), other.sum() == made.total.paid_steps(tender)

  claim giving_way(made.paid_steps(tender), exact, rounding, balancing).sum()
    <= giving_way(other, exact, rounding, balancing).sum()

  statement.fewest_give_way(made.paid_steps(tender), other, exact, rounding, balancing)
}
