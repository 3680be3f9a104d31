// A total, and lines that add up to it.
part proofs/balancing, proofs/statement

import big
import ./amount { Amount }
import ./apportion { Leaning, apportion, in_steps, is_apportioned, is_choice }
import ./currency { Currency, Tender }
import ./fraction { Fraction, sum_of, whole }
import ./ratio { Ratio, fractions }
import ./rounded { Rounded }

pub type Statement { pub readonly total: Rounded, pub readonly lines: List<Rounded> }
  claim every line in @lines { line.exact.currency == @total.exact.currency }
  claim @total.exact.fraction().is_worth(sum_of(@lines.map(line => line.exact.fraction())))
  claim @total.payable.fraction().is_worth(sum_of(@lines.map(line => line.payable.fraction())))
  claim @total.remainder.fraction().is_worth(sum_of(@lines.map(line => line.remainder.fraction())))

pub Statement is Equal

// `index` counts from 0, and the message from 1.
pub data WrongCurrency { index: Size, found: Currency, expected: Currency }

pub WrongCurrency is Shown {
  fn text(self) -> Text {
    if @found.code == @expected.code {
      "line {@index + 1} is in a {@found} that was declared with other units than the statement's"
    } else {
      "line {@index + 1} is in {@found}, but the statement is in {@expected}"
    }
  }
}

// A balancing position that names no line. `index` counts from 0, and the message from 1.
pub data NoSuchLine { index: Int, line_count: Size }

pub NoSuchLine is Shown {
  fn text(self) -> Text {
    "line {i128(@index) + 1} can't balance a statement of {@line_count.with_noun("line")}"
  }
}

// Adds up the results' exact amounts, and rounds the sum once. Each line then goes to the unit or
// coin just below or just above it, so that the lines add up and move as little as they can.
pub fn Statement.of(
  results: [Rounded],
  currency: Currency,
  rounding: Round,
  tender: Tender = :account,
) -> Statement fails WrongCurrency {
  claim succeeds == every given in results { given.exact.currency == currency }
  claim if fails WrongCurrency(wrong) { wrong.is_first_of(results, currency) }
  claim if succeeds {
    result.lists(results, currency) and result.is_rounded(rounding, tender, balancing: none)
  }

  check_currency(results, currency)
  Statement.of_checked(results, currency, rounding, tender, balancing: none)
}

// Has the same total as `Statement.of`, but rounds each line by itself, and lets the one at index
// `balancing` take the difference. That line too stays less than a unit or coin from its exact
// amount, and what it can't take goes to as few other lines as possible.
pub fn Statement.balanced(
  results: [Rounded],
  currency: Currency,
  rounding: Round,
  balancing: Int,
  tender: Tender = :account,
) -> Statement fails WrongCurrency | NoSuchLine {
  spec is_one_currency = every given in results { given.exact.currency == currency }

  claim succeeds == (is_one_currency and 0 <= balancing < results.size)
  claim if fails WrongCurrency(wrong) { wrong.is_first_of(results, currency) }
  claim if fails NoSuchLine(bad) {
    is_one_currency and bad.index == balancing and bad.line_count == results.size
  }

  claim if succeeds {
    result.lists(results, currency) and result.is_rounded(rounding, tender, balancing)
  }

  check_currency(results, currency)
  check_position(balancing, results.size)
  Statement.of_checked(results, currency, rounding, tender, balancing)
}

fn check_currency(results: [Rounded], currency: Currency) {
  if results.find_where(given => given.exact.currency != currency) is some(index) {
    fail WrongCurrency { index, found: results[index].exact.currency, expected: currency }
  }
}

internal fn check_position(index: Int, line_count: Size) fails NoSuchLine {
  if not (0 <= index < line_count) { fail NoSuchLine { index, line_count } }
}

fn Statement.of_checked(
  results: [Rounded],
  currency: Currency,
  rounding: Round,
  tender: Tender,
  balancing: Int?,
) -> Statement {
  proved require every given in results { given.exact.currency == currency }

  claim result.lists(results, currency) and result.is_rounded(rounding, tender, balancing)

  values = results.map(given => given.exact.value)
  sum = Ratio.sum(values)
  step = currency.step(tender)
  target = sum.rounded_steps(step, rounding)
  proof sum_in_steps(values, step, sum, target.value())
  counts = apportion(values, line_leanings(values, step, rounding, balancing), step, target)
  var lines = List<Rounded>()
  for at, given in results {
    invariant lines.size == at and every i, line in lines {
      line.exact == results[i].exact
        and line.exchanges == results[i].exchanges
        and line.is_payable(tender)
        and line.paid_steps(tender) == counts[i].value()
    }

    lines.push(Rounded.paying(counts[at], given.exact, tender, given.exchanges))
  }

  exchanges = results.flat_map(given => given.exchanges)
  total = Rounded.paying(target, Amount { value: sum, currency }, tender, exchanges)
  prove lines.map(line => line.exact.fraction()) == fractions(values)
  prove lines.map(line => line.paid_steps(tender)) == counts.map(count => count.value())
  prove lines.map(line => line.exact.in_steps(tender)) == in_steps(values, step)
  proof lines_add_up(total, lines, tender)
  Statement { total, lines }
}

// With no balancing line, no line leans. With one, each other line leans the way that it would go
// by itself. The balancing line stays neutral, so it goes up after those that lean upward and
// before those that lean downward, and no other line gives way until it has gone as far as it can.
fn line_leanings(values: [Ratio], step: Ratio, rounding: Round, balancing: Int?) -> List<Leaning> {
  proved require step.sign() > 0

  claim result == leanings_of(in_steps(values, step), rounding, balancing)

  List.filled_by(values.size, at => {
    if balancing is none or balancing == at { return Leaning.neutral }
    alone = values[at].rounded_steps(step, rounding)
    spec count = alone.value()
    paid = step.mul(Ratio.from_integer(alone))
    proof goes_alone(values[at].fraction(), step.fraction(), rounding, count, paid.fraction())
    change = paid.compare(values[at])
    if change > 0 { :upward } else if change < 0 { :downward } else { :neutral }
  })
}

// Returns the statement of the amount's exact shares. `sum` is what `checked_sum` gave for the
// weights.
internal fn Statement.of_shares(
  amount: Amount,
  weights: [Ratio],
  sum: Ratio,
  rounding: Round,
  tender: Tender,
  balancing: Int?,
) -> Statement {
  proved require sum.fraction().top > 0 and sum.fraction().is_worth(sum_of(fractions(weights)))

  claim result.splits(amount, weights) and result.is_rounded(rounding, tender, balancing)

  for_weight_one = amount.scale(sum.inverse())
  shares = weights.map(weight => for_weight_one.scale(weight).round(rounding, tender))
  statement = Statement.of_checked(shares, amount.currency, rounding, tender, balancing)
  proof shares_make_the_amount(statement, amount, weights, sum, for_weight_one.fraction())
  statement
}

// The claims above are written in terms of these definitions, which are never compiled.

// Whether this refusal is true of the first result that isn't in `currency`.
pub spec fn WrongCurrency.is_first_of(self, results: [Rounded], currency: Currency) -> Bool {
  @index < results.size
    and @found == results[@index].exact.currency
    and @expected == currency
    and @found != currency
    and every given in results[..@index] { given.exact.currency == currency }
}

// Whether each result has a line with its exact amount and exchanges, and the total shows them all.
pub spec fn Statement.lists(self, results: [Rounded], currency: Currency) -> Bool {
  @total.exact.currency == currency
    and @total.exchanges == results.flat_map(given => given.exchanges)
    and @lines.size == results.size
    and every at, line in @lines {
      line.exact == results[at].exact and line.exchanges == results[at].exchanges
    }
}

// Whether the payable figures are the ones that these choices call for.
pub spec fn Statement.is_rounded(self, rounding: Round, tender: Tender, balancing: Int?) -> Bool {
  @total.is_rounded(rounding, tender)
    and (every line in @lines { line.is_payable(tender) })
    and @paid_steps(tender).sum() == @total.paid_steps(tender)
    and is_apportioned(
      leanings_of(@lines_in_steps(tender), rounding, balancing),
      @paid_steps(tender),
      @lines_in_steps(tender),
    )
}

// The way that each line leans. Only the lines beside a balancing one lean at all.
pub spec fn leanings_of(exact: [Fraction], rounding: Round, balancing: Int?) -> [Leaning] {
  range_list(0, exact.size).map(at => {
    if balancing is none or balancing == at {
      Leaning.neutral
    } else {
      leaning_alone(exact[at], rounding)
    }
  })
}

// The way that a number goes when it's rounded by itself, which is neither way if it's whole.
pub spec fn leaning_alone(exact: Fraction, rounding: Round) -> Leaning {
  alone = whole(exact.rounded(rounding))
  if exact.is_below(alone) { :upward } else if alone.is_below(exact) { :downward } else { :neutral }
}

// 1 for each line, other than the balancing one, that isn't paid as it would be by itself, or
// else 0.
pub spec fn giving_way(paid: [Int], exact: [Fraction], rounding: Round, balancing: Int) -> [Int] {
  range_list(0, exact.size)
    .map(at => if at == balancing or paid.get(at) == exact[at].rounded(rounding) { 0 } else { 1 })
}

// Each line's payable amount, counted in smallest units, or in coins for cash.
pub spec fn Statement.paid_steps(self, tender: Tender) -> [Int] {
  @lines.map(line => line.paid_steps(tender))
}

// Each line's exact amount, counted in the same way.
pub spec fn Statement.lines_in_steps(self, tender: Tender) -> [Fraction] {
  @lines.map(line => line.exact.in_steps(tender))
}

// Whether the exact total is the amount, and the exact lines are its shares, with no quote used.
pub spec fn Statement.splits(self, amount: Amount, weights: [Ratio]) -> Bool {
  for_weight_one = amount.fraction().times(sum_of(fractions(weights)).inverse())
  @total.exact == amount
    and @total.exchanges.is_empty()
    and @lines.size == weights.size
    and every at, line in @lines {
      line.exact.fraction().is_worth(weights[at].fraction().times(for_weight_one))
        and line.exchanges.is_empty()
    }
}
