// Adding interest at any short rate to a long balance, by any call, gives what scaling does, and
// takes only a few times as long.
import big { Integer }
import money { Amount, Currency, Ratio, Statement, Total }
import random { Rng }
import ./support/numbers { random_whole }
import ./support/timing { in_time, time_of }

type Call =
  | add
  | add_to_the_interest
  | sub
  | total_add
  | total_sub
  | add_total
  | total_of
  | statement

// This leaves room for a busy machine. A statement also has to round its lines and its total.
fn allowance(call: Call) -> Int {
  if call is :statement { 150 } else { 25 }
}

fn main() {
  usd = Currency("USD", "0.01")
  var rng = random.new(1)
  for _ in 0..3 {
    balance = Amount { value: fraction(30_000, edit rng), currency: copy usd }
    for bytes in [1, 3, 8, 16, 40] {
      rate = fraction(bytes, edit rng)
      for call in Call.all { check(balance, rate, call) }
    }
  }
}

// It has either sign, and its denominator is a power of ten half of the time.
fn fraction(bytes: Int, edit rng: Rng) -> Ratio {
  bottom = if rng.below(2) == 0 {
    Ratio.from_integer(Integer.from_int(10).pow(bytes * 12 / 5))
  } else {
    random_whole(bytes, edit rng)
  }

  random_whole(bytes, edit rng).mul(Ratio.from_int(1 - 2 * rng.below(2))).div(bottom)
}

fn check(balance: Amount, rate: Ratio, call: Call) {
  var expected = copy balance
  by_scaling = time_of(() => { expected = balance.scale(rate.add(Ratio.from_int(1))) })
  in_time(call.name, by_scaling * allowance(call), () => {
    if sum(balance, balance.scale(rate), call) != expected { panic("the sum is wrong") }
  }, tries: 5)
}

fn sum(balance: Amount, interest: Amount, call: Call) -> Amount {
  var total = Total.of([balance])
  match call {
    :add => return balance.add(interest)
    :add_to_the_interest => return interest.add(balance)
    :sub => return balance.sub(interest.neg())
    :total_add => total.add(interest)
    :total_sub => total.sub(interest.neg())
    :add_total => total.add_total(Total.of([interest]))
    :total_of => total = Total.of([balance, interest])
    :statement => {
      lines = [balance, interest].map(line => line.round(:half_even))
      return Statement.of(lines, balance.currency, :half_even).total.exact
    }
  }

  total.get(balance.currency)
}
