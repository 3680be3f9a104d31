// Runs thirty years of daily interest through the built package, with no rounding, and checks the
// answers and the times.
import money { Amount, Currency, Ratio }
import ./support/timing { in_time, time_of }

// How many times as long as scaling it may take. That comes to about 10 s in an optimized build.
const allowance = 25

fn main() {
  // This is a number of some 20,000 digits.
  ten_years = check(3650, "0.000137", :add, "1648.75 USD").value
  if Ratio.parse("{ten_years}") != ten_years { panic("the balance doesn't read back") }

  _ = check(10_950, "0.000137", :add, "4481.90 USD")
  _ = check(10_950, "1/7300", :add, "4481.23 USD")
  _ = check(10_950, "1/7300", :sub, "223.11 USD")
  check_with_a_fee()
}

type Change = add | sub

// Returns the last day's balance.
fn check(days: Int, rate_text: Str, change: Change, expected: Str) -> Amount {
  (one, rate) = (Ratio.from_int(1), Ratio.parse(rate_text))
  growth = if change is :add { one.add(rate) } else { one.sub(rate) }
  var balance = Amount.parse("1000", Currency("USD", "0.01"))
  (scaled, limit) = scale_daily(balance, growth, days)
  in_time("{days} days at {rate}", limit, () => {
    for _ in 0..days {
      interest = balance.scale(rate)
      balance = if change is :add { balance.add(interest) } else { balance.sub(interest) }
    }
  })

  if "{balance.round(:half_even).payable}" != expected { panic("the balance is wrong") }
  if balance != scaled { panic("scaling gives another balance") }
  balance
}

// The fee comes off after the interest is added, as README.md advises.
fn check_with_a_fee() {
  usd = Currency("USD", "0.01")
  (days, rate, fee) = (10_950, Ratio.parse("0.000137"), Amount.parse("0.05", usd))
  var balance = Amount.parse("1000", usd)
  (_, limit) = scale_daily(balance, Ratio.from_int(1).add(rate), days)
  in_time("{days} days with a fee", limit, () => {
    for _ in 0..days { balance = balance.add(balance.scale(rate)).sub(fee) }
  })

  if "{balance.round(:half_even).payable}" != "3211.13 USD" { panic("the balance is wrong") }
}

// Returns the balance that scaling alone gives, and how long adding the interest may take.
fn scale_daily(start: Amount, growth: Ratio, days: Int) -> (Amount, Duration) {
  var balance = copy start
  took = time_of(() => {
    for _ in 0..days { balance = balance.scale(growth) }
  })

  (balance, took * allowance)
}
