// Laws about several calls. This file is only here for its proofs, and users can't import it.
import ./amount { Amount }
import ./currency { Currency }
import ./fraction
import ./quote { Quote }
import ./total { Total }

// `==` on amounts goes by what they're worth, however each was worked out.
pub proof fn amounts_equal_by_value(a: Amount, b: Amount) {
  claim (a == b) == (a.currency == b.currency and a.fraction().is_worth(b.fraction()))

  a.value.equals_by_value(b.value)
}

// Two declarations are one currency exactly when their codes and their units' values agree.
pub proof fn currencies_equal_by_value(a: Currency, b: Currency) {
  claim (a == b)
    == (a.code == b.code
      and a.unit.fraction().is_worth(b.unit.fraction())
      and a.cash_unit.fraction().is_worth(b.cash_unit.fraction()))

  a.unit.equals_by_value(b.unit)
  a.cash_unit.equals_by_value(b.cash_unit)
}

// The order of adding leaves no trace in a total's parts.
pub proof fn equal_totals_list_alike(a: Total, b: Total) {
  require a == b

  claim a.parts() == b.parts()

  total.one_listing(a, b, a.parts(), b.parts())
}

// Nobody makes money by changing it there and back.
pub fn there_and_back(quote: Quote, start: Amount) -> Amount? {
  claim (result is not none) == (start.currency == quote.base or start.currency == quote.counter)
  claim if result is some(back) { back.currency == start.currency }
  claim if result is some(back) and start.fraction().top >= 0 {
    not start.fraction().is_below(back.fraction())
  }

  prove start.fraction().bottom > 0
  there = try quote.exchange(start)
  back = try quote.exchange(there.received)

  spec buy = quote.buy.fraction()
  spec undo_sell = quote.sell.fraction().inverse()
  spec (first, second) = if there.side is :buy { (buy, undo_sell) } else { (undo_sell, buy) }
  proof fraction.product_step(
    back.received.fraction(),
    there.received.fraction(),
    start.fraction().times(first),
    second,
  )
  proof fraction.no_gain(start.fraction(), first, second, back.received.fraction())

  back.received
}
