// An exact amount, with what's paid for it and the remainder. Every such result is built here. A
// lone amount's figure is chosen here too, and a statement's in statement.stet and apportion.stet.
import big { Integer }
import ./amount { Amount }
import ./currency { Tender }
import ./fraction
import ./quote { Exchange, Quote }
import ./ratio { Ratio }

// An amount that can be paid, and what rounding left over. The remainder is positive if the payable
// amount is below the exact one, and negative if it's above.
pub type Rounded {
  pub readonly payable: Amount,
  pub readonly remainder: Amount,
  pub readonly exact: Amount,
  pub readonly exchanges: List<Exchange>,  // each use of a quote that led to `exact`, in order
}
  claim @payable.currency == @exact.currency and @remainder.currency == @exact.currency
  claim @payable.fraction().plus(@remainder.fraction()).is_worth(@exact.fraction())
  claim @payable.fraction().is_multiple_of(@exact.currency.unit.fraction())

pub Rounded is Equal

internal fn Rounded.of(
  exact: Amount,
  rounding: Round,
  tender: Tender,
  exchanges: [Exchange],
) -> Rounded {
  claim result.exact == exact
    and result.exchanges == exchanges
    and result.is_rounded(rounding, tender)

  count = exact.value.rounded_steps(exact.currency.step(tender), rounding)
  Rounded.paying(count, exact, tender, exchanges)
}

// Pays `count` smallest units, or coins for cash, which has to be less than one from `exact`.
internal fn Rounded.paying(
  count: Integer,
  exact: Amount,
  tender: Tender,
  exchanges: [Exchange],
) -> Rounded {
  proved require exact.in_steps(tender).is_near(count.value())

  claim result.exact == exact and result.exchanges == exchanges and result.is_payable(tender)
  claim result.paid_steps(tender) == count.value()

  step = exact.currency.step(tender)
  spec steps = count.value()
  payable = step.mul(Ratio.from_integer(count))
  remainder = exact.value.sub(payable)

  spec paid = payable.fraction()
  spec left = remainder.fraction()
  proof fraction.adds_back(exact.fraction(), paid, left)
  proof fraction.counts_steps(paid, step.fraction(), steps)
  proof fraction.within_a_step(exact.fraction(), step.fraction(), steps, paid, left)
  proof fraction.multiple_chain(paid, step.fraction(), exact.currency.unit.fraction())

  Rounded {
    payable: Amount { value: payable, currency: exact.currency },
    remainder: Amount { value: remainder, currency: exact.currency },
    exact,
    exchanges,
  }
}

// Returns each quote that was used, once, in the order of first use.
pub fn Rounded.quotes(self) -> List<Quote> {
  claim result == first_uses(@exchanges)

  // No quote is hidden, none is shown that wasn't used, and none is shown twice.
  claim every exchange in @exchanges { result.has(exchange.quote) }
  claim every quote in result { @exchanges.any(exchange => exchange.quote == quote) }
  claim every i in 0..result.size {
    every j in 0..i { result[i] != result[j] }
  }

  var quotes = Set<Quote>()
  for at, exchange in @exchanges {
    invariant quotes.keys() == first_uses(@exchanges[..at])

    quotes.add(exchange.quote)
  }

  quotes.keys()
}

// The exchanges' quotes, without any that came earlier.
pub spec fn first_uses(exchanges: [Exchange]) -> [Quote] {
  claim every exchange in exchanges { result.has(exchange.quote) }
  claim every quote in result { exchanges.any(exchange => exchange.quote == quote) }

  last = exchanges.last() else return []
  earlier = first_uses(exchanges[..exchanges.size - 1])
  if earlier.has(last.quote) { earlier } else { earlier + [last.quote] }
}

// Whether the payable amount is a whole number of units, or of coins for cash, and is less than one
// of those from the exact amount.
pub spec fn Rounded.is_payable(self, tender: Tender) -> Bool {
  step = @exact.currency.step_fraction(tender)
  @payable.fraction().is_multiple_of(step)
    and @remainder.fraction().is_below(step)
    and @remainder.fraction().negated().is_below(step)
}

// Whether it's also the one that this way of rounding calls for.
pub spec fn Rounded.is_rounded(self, rounding: Round, tender: Tender) -> Bool {
  exact = @exact.in_steps(tender)
  @is_payable(tender)
    and big.is_rounded_quotient(@paid_steps(tender), exact.top, exact.bottom, rounding)
}

// How many units are paid, or how many coins for cash.
pub spec fn Rounded.paid_steps(self, tender: Tender) -> Int {
  @payable.fraction().steps(@exact.currency.step_fraction(tender))
}
