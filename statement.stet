// A total, and lines that add up to it.
import ./amount { Amount }
import ./apportion { apportion }
import ./currency { Currency, Tender }
import ./quote { Exchange }
import ./ratio { Ratio }
import ./rounded { Rounded }

pub type Statement { pub readonly total: Rounded, pub readonly lines: List<Rounded> }

pub Statement is Equal

// `index` counts from 0, and the message from 1.
pub data WrongCurrency { index: Size, found: Currency, expected: Currency }

pub WrongCurrency is Shown {
  fn text(self) -> Text {
    if @found.code == @expected.code {
      "line {@index + 1} is in a {@found} that was declared with other units than the statement's"
    } else {
      "line {@index + 1} is in {@found}, but the statement is in {@expected}"
    }
  }
}

// Adds up the results' exact amounts, and rounds the sum once. Each line then goes to the unit or
// coin just below or just above it, so that the lines add up and move as little as they can.
pub fn Statement.of(
  results: [Rounded],
  currency: Currency,
  rounding: Round,
  tender: Tender = :account,
) -> Statement fails WrongCurrency {
  if results.find_where(given => given.exact.currency != currency) is some(index) {
    fail WrongCurrency { index, found: results[index].exact.currency, expected: currency }
  }

  sum = Ratio.sum(results.map(given => given.exact.value))
  exchanges = results.flat_map(given => given.exchanges)
  total = Rounded.of(Amount { value: sum, currency }, rounding, tender, exchanges)

  step = currency.step(tender)
  steps_in_one = step.inverse()
  counts = apportion(
    results.map(given => given.exact.value.mul(steps_in_one)),
    sum.rounded_steps(step, rounding),
  )
  var lines = List<Rounded>()
  for at, given in results {
    lines.push(Rounded.paying(counts[at], given.exact, tender, given.exchanges))
  }

  Statement { total, lines }
}

// Returns the statement of the amount's exact shares. `sum` is what `checked_sum` gave for the
// weights.
internal fn Statement.of_shares(
  amount: Amount,
  weights: [Ratio],
  sum: Ratio,
  rounding: Round,
  tender: Tender,
) -> Statement {
  for_weight_one = amount.scale(sum.inverse())
  shares = weights.map(weight => for_weight_one.scale(weight).round(rounding, tender))
  Statement.of(shares, amount.currency, rounding, tender) catch _ {
    panic("a share is in its amount's currency")
  }
}
