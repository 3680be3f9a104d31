// A board of quotes, and conversion through them.
part proofs/rates

import ./amount { Amount }
import ./currency { Currency, Tender }
import ./fraction { Fraction, whole }
import ./quote { Exchange, Quote }
import ./ratio { Ratio }
import ./rounded { Rounded }
import ./total { Total }

// Has at most one quote for each pair of currencies, whichever of them is its base, so there's
// never a choice of which applies.
pub type Rates { quotes: Map<(Currency, Currency), Quote> }
  claim every pair, quote in @quotes { pair == (quote.base, quote.counter) }
  claim every pair, _ in @quotes { not @quotes.has((pair.1, pair.0)) }

pub data NoQuote { from: Currency, to: Currency }

pub NoQuote is Shown {
  fn text(self) -> Text { "there's no quote between {@from} and {@to}" }
}

// Returns a board with no quotes.
pub fn Rates.new() -> Rates {
  claim every a: Currency {
    every b: Currency { result.get(a, b) is none }
  }

  Rates { quotes: Map() }
}

// Returns the quote between two currencies, in either order.
pub fn Rates.get(self, a: Currency, b: Currency) -> read Quote? {
  claim if result is some(quote) { is_same_pair(a, b, quote.base, quote.counter) }

  @quotes.get((a, b)) else @quotes.get((b, a))
}

// Adds a quote, in place of any other between its two currencies.
pub fn Rates.put(edit self, quote: Quote) {
  claim every a: Currency {
    every b: Currency {
      if is_same_pair(a, b, quote.base, quote.counter) {
        @get(a, b) == quote
      } else {
        @get(a, b) == (old self).get(a, b)
      }
    }
  }

  _ = @quotes.swap_remove((quote.counter, quote.base))
  @quotes[(quote.base, quote.counter)] = quote
}

// Withdraws the quote between two currencies, if there is one.
pub fn Rates.remove(edit self, one: Currency, other: Currency) {
  claim every a: Currency {
    every b: Currency {
      if is_same_pair(a, b, one, other) {
        @get(a, b) is none
      } else {
        @get(a, b) == (old self).get(a, b)
      }
    }
  }

  _ = @quotes.swap_remove((one, other))
  _ = @quotes.swap_remove((other, one))
}

// Converts an amount exactly, and then rounds it once. It goes directly, or through `via` if that's
// given, and never looks for another way. An amount that's already in `to` needs no quote.
pub fn Rates.convert(
  self,
  amount: Amount,
  to: Currency,
  rounding: Round,
  tender: Tender = :account,
  via: Currency? = none,
) -> Rounded fails NoQuote {
  claim succeeds == @can_convert(amount.currency, to, via)
  claim if fails NoQuote(missing) { @is_blocked_by(missing, amount.currency, to, via) }
  claim if succeeds {
    result.exact.currency == to and result.is_rounded(rounding, tender)
  }

  claim if succeeds { result.exact.fraction().is_worth(@worth(amount, to, via)) }
  claim if succeeds { @leads(result.exchanges, amount, result.exact) }
  claim if succeeds { takes_named_way(result.exchanges, amount.currency, to, via) }

  exchanges = @route(amount, to, via)
  Rounded.of(outcome(amount, exchanges), rounding, tender, exchanges)
}

// Converts each part of a total as `convert` does, adds them up exactly, and rounds only the sum.
// If any part has no quote, the whole total is refused.
pub fn Rates.convert_total(
  self,
  total: Total,
  to: Currency,
  rounding: Round,
  tender: Tender = :account,
  via: Currency? = none,
) -> Rounded fails NoQuote {
  claim succeeds == every part in total.parts() { @can_convert(part.currency, to, via) }
  claim if fails NoQuote(missing) {
    any part in total.parts() { @is_blocked_by(missing, part.currency, to, via) }
  }

  claim if succeeds {
    result.exact.currency == to and result.is_rounded(rounding, tender)
  }

  claim if succeeds {
    result.exact.fraction().is_worth(@worth_of_all(total.parts(), to, via))
  }

  claim if succeeds {
    @proceeds(result.exchanges, total.parts(), to, via) is some(proceeds)
      and result.exact.fraction().is_worth(proceeds)
  }

  parts = total.parts()
  var sum = Ratio.from_int(0), exchanges = List<Exchange>()
  for at, part in parts {
    // The sum so far is exactly what the parts so far are worth.
    invariant sum.fraction().is_worth(@worth_of_all(parts[..at], to, via))

    // It's also what the exchanges so far bring in.
    invariant @proceeds(exchanges, parts[..at], to, via) is some(proceeds)
      and sum.fraction().is_worth(proceeds)

    route = @route(part, to, via)
    converted = outcome(part, route)
    spec before = sum.fraction()
    sum = sum.add(converted.value)
    proof fraction.sum_step(
      sum.fraction(),
      before,
      converted.fraction(),
      @worth_of_all(parts[..at], to, via),
      @worth(part, to, via),
    )
    proof one_more_route(self, exchanges, route, parts[..at + 1], to, via, before, sum.fraction())
    exchanges.append(route)
  }

  Rounded.of(Amount { value: sum, currency: to }, rounding, tender, exchanges)
}

// Returns the exchanges that turn an amount into `to`.
fn Rates.route(self, amount: Amount, to: Currency, via: Currency?) -> List<Exchange> fails NoQuote {
  claim succeeds == @can_convert(amount.currency, to, via)
  claim if fails NoQuote(missing) { @is_blocked_by(missing, amount.currency, to, via) }
  claim if succeeds { @leads(result, amount, outcome(amount, result)) }
  claim if succeeds { takes_named_way(result, amount.currency, to, via) }
  claim if succeeds { outcome(amount, result).currency == to }
  claim if succeeds {
    outcome(amount, result).fraction().is_worth(@worth(amount, to, via))
  }

  if amount.currency == to { return [] }
  if via is some(middle) and middle != amount.currency and middle != to {
    first = @exchange(amount, middle)
    second = @exchange(first.received, to)
    proof fraction.product_step(
      second.received.fraction(),
      first.received.fraction(),
      amount.fraction().times(@rate(amount.currency, middle)),
      @rate(middle, to),
    )
    return [first, second]
  }

  [@exchange(amount, to)]
}

fn Rates.exchange(self, given: Amount, to: Currency) -> Exchange fails NoQuote {
  claim succeeds == (@get(given.currency, to) is not none)
  claim if succeeds {
    result.given == given
      and result.received.currency == to
      and @get(given.currency, to) == result.quote
  }

  claim if succeeds {
    result.received.fraction().is_worth(given.fraction().times(@rate(given.currency, to)))
  }

  quote = @get(given.currency, to) else fail NoQuote { from: given.currency, to }
  quote.exchange(given) else panic("a quote is stored under its own currencies")
}

// Returns what's held after the exchanges.
fn outcome(start: Amount, exchanges: [Exchange]) -> Amount {
  if exchanges.last() is some(last) { last.received } else { start }
}

// The claims above are written in terms of these definitions, which are never compiled.

pub spec fn is_same_pair(a: Currency, b: Currency, c: Currency, d: Currency) -> Bool {
  (a == c and b == d) or (a == d and b == c)
}

// Whether these exchanges, one after another, turn `start` into `end` by this board's quotes.
pub spec fn Rates.leads(self, exchanges: [Exchange], start: Amount, end: Amount) -> Bool {
  end == (if exchanges.last() is some(last) { last.received } else { start })
    and every at, exchange in exchanges {
      exchange.given == (if at == 0 { start } else { exchanges[at - 1].received })
        and @get(exchange.given.currency, exchange.received.currency) == exchange.quote
    }
}

// What's held in `to` after replaying the exchanges on these parts. It's none unless they take each
// part in turn to `to`, by the named way and this board's quotes, with no exchange left over.
pub spec fn Rates.proceeds(
  self,
  exchanges: [Exchange],
  parts: [Amount],
  to: Currency,
  via: Currency?,
) -> Fraction? {
  part = parts.last() else return if exchanges.is_empty() { whole(0) } else { none }
  start = exchanges.size - way_length(part.currency, to, via)
  if start < 0 { return none }

  route = exchanges[start..]
  end = if route.last() is some(last) { last.received } else { part }
  if end.currency != to or not @leads(route, part, end) { return none }
  if not takes_named_way(route, part.currency, to, via) { return none }
  (try @proceeds(exchanges[..start], parts[..parts.size - 1], to, via)).plus(end.fraction())
}

// Whether there's a quote for each change of currency on the way.
pub spec fn Rates.can_convert(self, from: Currency, to: Currency, via: Currency?) -> Bool {
  middle = via else to
  from == to
    or ((from == middle or @get(from, middle) is not none)
      and (middle == to or @get(middle, to) is not none))
}

// Whether a refusal names a change of currency that's on the way, and that has no quote.
pub spec fn Rates.is_blocked_by(
  self,
  missing: NoQuote,
  from: Currency,
  to: Currency,
  via: Currency?,
) -> Bool {
  middle = via else to
  pair = (missing.from, missing.to)
  (pair == (from, middle) or pair == (middle, to))
    and missing.from != missing.to
    and @get(missing.from, missing.to) is none
}

// Whether the exchanges stop at the middle currency, if a third one is named, and at no other.
pub spec fn takes_named_way(
  exchanges: [Exchange],
  from: Currency,
  to: Currency,
  via: Currency?,
) -> Bool {
  exchanges.size == way_length(from, to, via)
    and (exchanges.size < 2 or via == exchanges[0].received.currency)
}

// How many exchanges a conversion takes.
pub spec fn way_length(from: Currency, to: Currency, via: Currency?) -> Int {
  if from == to { return 0 }
  if via is none or via == from or via == to { 1 } else { 2 }
}

// What one of `from` fetches in `to` by their own quote, or zero if they have none.
pub spec fn Rates.rate(self, from: Currency, to: Currency) -> Fraction {
  quote = @get(from, to) else return whole(0)
  if quote.base == from { quote.buy.fraction() } else { quote.sell.fraction().inverse() }
}

// What an amount fetches in `to`.
pub spec fn Rates.worth(self, amount: Amount, to: Currency, via: Currency?) -> Fraction {
  from = amount.currency
  middle = via else to
  if from == to { return amount.fraction() }
  if middle == from or middle == to { return amount.fraction().times(@rate(from, to)) }
  amount.fraction().times(@rate(from, middle)).times(@rate(middle, to))
}

pub spec fn Rates.worth_of_all(self, amounts: [Amount], to: Currency, via: Currency?) -> Fraction {
  last = amounts.last() else return whole(0)
  @worth_of_all(amounts[..amounts.size - 1], to, via).plus(@worth(last, to, via))
}
