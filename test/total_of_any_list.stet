// Whatever a list holds, its total is the same as by adding one at a time, and takes about as long
// as the quicker of that and a statement for each currency.
import money { Amount, Currency, Ratio, Statement, Total }
import random { Rng }
import ./support/numbers { random_whole }
import ./support/timing { in_time, time_of }

// This is room for a busy machine.
const allowance = 4

type Kind =
  | cents
  | many_rates
  | one_long_base
  | one_long_denominator
  | a_few_long_denominators
  | one_very_long

fn main() {
  var rng = random.new(1)
  for kind in Kind.all {
    for currency_count in [1, 3] {
      currencies = List.filled_by(currency_count, n => Currency("C{n}", "0.01"))
      var amounts = List<Amount>()
      for currency in currencies {
        amounts.append(draw(kind, edit rng).map(value => Amount { value, currency }))
      }

      rng.shuffle(edit amounts)
      check(
        "{kind.name} in {currency_count.with_noun("currency", "currencies")}",
        amounts,
        currencies,
      )
    }
  }
}

fn draw(kind: Kind, edit rng: Rng) -> List<Ratio> {
  match kind {
    :cents => multiples([Ratio(1, 100)], 10_000, edit rng)
    :many_rates => multiples(fractions(2000, 3, edit rng), 10_000, edit rng)
    :one_long_base => multiples(fractions(1, 1000, edit rng), 500, edit rng)
    :one_long_denominator => {
      bottom = random_whole(1000, edit rng)
      List.filled_by(500, _ => random_whole(1000, edit rng).div(bottom))
    }
    :a_few_long_denominators => multiples(fractions(3, 1000, edit rng), 300, edit rng)
    :one_very_long =>
      fractions(1, 40_000, edit rng) + multiples(fractions(20, 3, edit rng), 30, edit rng)
  }
}

// Each is a short multiple, of either sign, of one of the bases.
fn multiples(bases: [Ratio], count: Int, edit rng: Rng) -> List<Ratio> {
  List.filled_by(count, n => bases[n % bases.size].mul(Ratio.from_int(rng.below(50_000) - 5000)))
}

fn fractions(count: Int, bytes: Int, edit rng: Rng) -> List<Ratio> {
  List.filled_by(count, _ => random_whole(bytes, edit rng).div(random_whole(bytes, edit rng)))
}

fn check(title: Str, amounts: [Amount], currencies: [Currency]) {
  var expected = Total()
  by_adding = time_of(() => {
    for amount in amounts { expected.add(amount) }
  })

  var by_statements = 0s
  for currency in currencies {
    lines = amounts.filter(one => one.currency == currency).map(one => one.round(:half_even))
    by_statements += time_of(() => {
      exact = Statement.of(lines, currency, :half_even).total.exact
      if exact != expected.get(currency) { panic("the statement is wrong") }
    })
  }

  limit = min(by_adding, by_statements) * allowance
  in_time(title, limit, () => {
    if Total.of(amounts) != expected { panic("the total is wrong") }
  }, tries: 5)
}
