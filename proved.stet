// Laws about several calls. This file is only here for its proofs, and users can't import it.
import ./amount { Amount }
import ./fraction
import ./quote { Quote }

// Nobody makes money by changing it there and back.
pub fn there_and_back(quote: Quote, start: Amount) -> Amount? {
  claim (result is not none) == (start.currency == quote.base or start.currency == quote.counter)
  claim if result is some(back) { back.currency == start.currency }
  claim if result is some(back) and start.fraction().top >= 0 {
    not start.fraction().is_below(back.fraction())
  }

  prove start.fraction().bottom > 0
  there = try quote.exchange(start)
  back = try quote.exchange(there.received)

  spec buy = quote.buy.fraction()
  spec undo_sell = quote.sell.fraction().inverse()
  spec (first, second) = if there.side is :buy { (buy, undo_sell) } else { (undo_sell, buy) }
  proof fraction.product_step(
    back.received.fraction(),
    there.received.fraction(),
    start.fraction().times(first),
    second,
  )
  proof fraction.no_gain(start.fraction(), first, second, back.received.fraction())

  back.received
}
