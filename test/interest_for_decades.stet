// Runs thirty years of daily interest through the built package, with no rounding, and checks the
// answers and the times.
import money { Amount, Currency, Ratio }
import ./support/timing { in_time, time_of }

// How many times as long as scaling it may take. That comes to about 10 s in an optimized build.
const allowance = 25

fn main() {
  // This is a number of some 20,000 digits.
  ten_years = check(3650, "0.000137", :add, "1648.75 USD").value
  if Ratio.parse("{ten_years}") != ten_years { panic("the balance doesn't read back") }

  _ = check(10_950, "0.000137", :add, "4481.90 USD")
  _ = check(10_950, "1/7300", :add, "4481.23 USD")
  _ = check(10_950, "1/7300", :sub, "223.11 USD")
}

type Change = add | sub

// Returns the last day's balance.
fn check(days: Int, rate_text: Str, change: Change, expected: Str) -> Amount {
  (one, rate) = (Ratio.from_int(1), Ratio.parse(rate_text))
  growth = if change is :add { one.add(rate) } else { one.sub(rate) }
  var scaled = Amount.parse("1000", Currency("USD", "0.01")), balance = copy scaled
  by_scaling = time_of(() => {
    for _ in 0..days { scaled = scaled.scale(growth) }
  })

  in_time("{days} days at {rate}", by_scaling * allowance, () => {
    for _ in 0..days {
      interest = balance.scale(rate)
      balance = if change is :add { balance.add(interest) } else { balance.sub(interest) }
    }
  })

  if "{balance.round(:half_even).payable}" != expected { panic("the balance is wrong") }
  if balance != scaled { panic("scaling gives another balance") }
  balance
}
