// Compares the package, as a user sees it, with a plain model that's written from the spec and has
// its own arithmetic.
import money { Amount, Currency, NoQuote, Quote, Rates, Ratio, Tender, Total }

table Coin | unit: Str | cash_unit: Str | units_in_one: Int | coins_in_one: Int {
  chf      | "0.01"    | "0.05"         | 100               | 20
  jpy      | "1"       | "1"            | 1                 | 1
  kwd      | "0.001"   | "0.005"        | 1000              | 200
}

fn declared(coin: Coin) -> Currency { Currency(coin.name, coin.unit, coin.cash_unit) }

// Rates are in tenths and amounts in sevenths, and both are small so that the model fits in Ints.
type Tenths = Int where 1 <= it <= 20
type Spread = Int where 0 <= it <= 3
type Step = quote(Coin, Coin, Tenths, Spread) | withdraw(Coin, Coin) | spend(Coin, i8)

data Exact { top: Int, bottom: Int }

fn exact(top: Int, bottom: Int) -> Exact {
  common = top.gcd(bottom)
  Exact { top: top / common, bottom: bottom / common }
}

// The model keeps what one of a currency fetches in another, for each direction separately.
data Model { fetches: Map<(Coin, Coin), Exact> = Map(), sevenths: Map<Coin, Int> = Map() }

fn Model.worth(self, to: Coin, via: Coin?) -> Exact? {
  var sum = exact(0, 1)
  for from, sevenths in @sevenths {
    if sevenths == 0 { continue }
    var value = exact(sevenths, 7), held = from
    for next in [via else to, to] {
      if held == to or held == next { continue }
      rate = try @fetches.get((held, next))
      value = exact(value.top * rate.top, value.bottom * rate.bottom)
      held = next
    }

    sum = exact(sum.top * value.bottom + value.top * sum.bottom, sum.bottom * value.bottom)
  }

  sum
}

fn apply(step: Step, edit rates: Rates, edit total: Total, edit model: Model) {
  match step {
    :quote(base, counter, buy, spread) => if base != counter {
      rates.put(Quote(declared(base), declared(counter), Ratio(buy, 10), Ratio(buy + spread, 10)))
      model.fetches[(base, counter)] = exact(buy, 10)
      model.fetches[(counter, base)] = exact(10, buy + spread)
    }
    :withdraw(a, b) => {
      rates.remove(declared(a), declared(b))
      model.fetches.retain((pair, _) => pair != (a, b) and pair != (b, a))
    }
    :spend(coin, sevenths) => {
      total.add(Amount { value: Ratio(sevenths, 7), currency: declared(coin) })
      model.sevenths.get_or_insert(coin, 0) += sevenths
    }
  }
}

test "a converted total matches the model" (steps: List<Step>, rounding: Round, tender: Tender) {
  var rates = Rates(), total = Total(), model = Model {}
  for step in steps { apply(step, edit rates, edit total, edit model) }

  vias: List<Coin?> = [none, Coin.chf, Coin.jpy, Coin.kwd]
  for to in Coin.all {
    for via in vias {
      var middle: Currency? = none
      if via is some(coin) { middle = declared(coin) }
      worth = model.worth(to, via) else {
        expect rates.convert_total(total, declared(to), rounding, tender, middle) fails NoQuote {
          ..,
        }

        continue
      }

      result = rates.convert_total(total, declared(to), rounding, tender, middle)
      steps_in_one = if tender is :cash { to.coins_in_one } else { to.units_in_one }
      paid = worth.top.mul_div(steps_in_one, worth.bottom, rounding) else panic("that's small")
      expect result.payable == Amount { value: Ratio(paid, steps_in_one), currency: declared(to) }
      expect result.payable.add(result.remainder).value == Ratio(worth.top, worth.bottom)

      // Replaying the exchanges that it shows has to turn the total into the exact figure.
      var purse = copy total
      for exchange in result.exchanges {
        expect rates.get(exchange.given.currency, exchange.received.currency) == exchange.quote
        purse.sub(exchange.given)
        purse.add(exchange.received)
      }

      expect purse == Total.of([result.exact])
    }
  }
}
