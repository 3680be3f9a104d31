// Adding any short ratio of a long balance to it, by any call, gives what scaling does, and takes
// only a few times as long.
import big { Nat }
import money { Amount, Currency, Ratio, Statement, Total }
import random { Rng }

type Call = add | add_to_the_part | sub | total_add | total_sub | add_total | total_of | statement

// This leaves room for a busy machine. A statement also has to round its lines and its total.
fn allowance(call: Call) -> Int {
  if call is :statement { 150 } else { 25 }
}

fn main() {
  usd = Currency("USD", "0.01")
  var rng = random.new(1)
  for _ in 0..3 {
    balance = Amount { value: fraction(30_000, edit rng), currency: copy usd }
    for bytes in [1, 3, 8, 16, 40] {
      rate = fraction(bytes, edit rng)
      for call in Call.all { check(balance, rate, call) }
    }
  }
}

// It has either sign, and its denominator is a power of ten half of the time.
fn fraction(bytes: Int, edit rng: Rng) -> Ratio {
  bottom = if rng.below(2) == 0 {
    Nat.from_u64(10).pow(bytes * 12 / 5)
  } else {
    whole(bytes, edit rng)
  }

  top = whole(bytes, edit rng).to_integer().mul_int(1 - 2 * rng.below(2))
  Ratio.from_integer(top).div(Ratio.from_integer(bottom.to_integer()))
}

fn whole(bytes: Int, edit rng: Rng) -> Nat {
  Nat.from_bytes(List.filled_by(bytes, _ => u8(1 + rng.below(255))))
}

// The best of several runs counts, since a pause could spoil any one of them.
fn check(balance: Amount, rate: Ratio, call: Call) {
  for _ in 0..5 {
    start = Clock.monotonic()
    expected = balance.scale(rate.add(Ratio.from_int(1)))
    scaled = Clock.monotonic()
    if sum(balance, balance.scale(rate), call) != expected { panic("the sum is wrong") }
    if Clock.monotonic() - scaled <= (scaled - start) * allowance(call) { return }
  }

  panic("that took too long")
}

fn sum(balance: Amount, part: Amount, call: Call) -> Amount {
  var total = Total.of([balance])
  match call {
    :add => return balance.add(part)
    :add_to_the_part => return part.add(balance)
    :sub => return balance.sub(part.neg())
    :total_add => total.add(part)
    :total_sub => total.sub(part.neg())
    :add_total => total.add_total(Total.of([part]))
    :total_of => total = Total.of([balance, part])
    :statement => {
      lines = [balance, part].map(line => line.round(:half_even))
      return Statement.of(lines, balance.currency, :half_even).total.exact
    }
  }

  total.get(balance.currency)
}
