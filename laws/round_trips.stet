// Changing money there and back never gains anything.
part of proved

// Nobody makes money by changing it there and back.
pub fn there_and_back(quote: Quote, start: Amount) -> Amount? {
  claim (result is not none) == (start.currency == quote.base or start.currency == quote.counter)
  claim if result is some(back) { back.currency == start.currency }
  claim if result is some(back) and start.fraction().top >= 0 {
    not start.fraction().is_below(back.fraction())
  }

  prove start.fraction().bottom > 0
  there = try quote.exchange(start)
  back = try quote.exchange(there.received)

  spec buy = quote.buy.fraction()
  spec undo_sell = quote.sell.fraction().inverse()
  spec (first, second) = if there.side is :buy { (buy, undo_sell) } else { (undo_sell, buy) }
  proof fraction.product_step(
    back.received.fraction(),
    there.received.fraction(),
    start.fraction().times(first),
    second,
  )
  proof fraction.no_gain(start.fraction(), first, second, back.received.fraction())

  back.received
}

// Nor by converting it there and back the same way, directly or through a middle currency. What
// comes back is between zero and the start. So a negative amount shrinks too, as a refund does.
pub fn convert_there_and_back(
  rates: Rates,
  start: Amount,
  to: Currency,
  rounding: Round,
  tender: Tender,
  via: Currency?,
) -> Amount fails NoQuote {
  claim succeeds == rates.can_convert(start.currency, to, via)
  claim if succeeds { result.currency == start.currency }
  claim if succeeds { result.fraction().is_between_zero_and(start.fraction()) }

  there = rates.convert(start, to, rounding, tender, via).exact
  back = rates.convert(there, start.currency, rounding, tender, via).exact

  spec out = rates.way_rate(start.currency, to, via)
  spec home = rates.way_rate(to, start.currency, via)
  proof round_trip_rates(rates, start, there, via)
  proof fraction.product_step(back.fraction(), there.fraction(), start.fraction().times(out), home)
  proof fraction.shrinks(start.fraction(), out, home, back.fraction())

  back
}

// If both payments are rounded down, the money that's really paid can't grow either.
pub fn pay_there_and_back(
  rates: Rates,
  start: Amount,
  to: Currency,
  tender_there: Tender,
  tender_back: Tender,
  via: Currency?,
) -> Amount fails NoQuote {
  claim succeeds == rates.can_convert(start.currency, to, via)
  claim if succeeds { result.currency == start.currency }
  claim if succeeds and start.fraction().top >= 0 {
    not start.fraction().is_below(result.fraction())
  }

  there = rates.convert(start, to, :floor, tender_there, via)
  back = rates.convert(there.payable, start.currency, :floor, tender_back, via)

  spec out = rates.way_rate(start.currency, to, via)
  spec home = rates.way_rate(to, start.currency, via)
  proof round_trip_rates(rates, start, there.payable, via)

  // Neither payment is above its exact amount.
  proof floor_pays_no_more(there, tender_there, rates.worth(start, to, via))
  proof floor_pays_no_more(back, tender_back, rates.worth(there.payable, start.currency, via))
  proof fraction.no_gain_with_losses(
    start.fraction(),
    out,
    there.payable.fraction(),
    home,
    back.payable.fraction(),
  )

  back.payable
}

proof fn floor_pays_no_more(rounded: Rounded, tender: Tender, worth: Fraction) {
  require rounded.is_rounded(:floor, tender), rounded.exact.fraction().is_worth(worth)

  claim rounded.payable.fraction().bottom > 0 and not worth.is_below(rounded.payable.fraction())

  // Without this step, the search is slow.
  prove rounded.exact.fraction().bottom > 0 and rounded.payable.fraction().bottom > 0

  fraction.fewer_steps(
    rounded.exact.fraction(),
    rounded.payable.fraction(),
    rounded.exact.currency.step_fraction(tender),
  )
  fraction.same_order(rounded.exact.fraction(), worth, rounded.payable.fraction())
}
