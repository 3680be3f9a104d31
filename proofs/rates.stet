// Facts about conversions that the package's proofs use.
part of rates

// The last part's route adds its outcome to the proceeds of the parts before it.
proof fn one_more_route(
  rates: Rates,
  earlier: [Exchange],
  route: [Exchange],
  parts: [Amount],
  to: Currency,
  via: Currency?,
  before: Fraction,
  after: Fraction,
) {
  require parts.size > 0

  spec part = parts[parts.size - 1]
  spec end = if route.last() is some(last) { last.received } else { part }
  spec so_far = rates.proceeds(earlier, parts[..parts.size - 1], to, via)

  require end.currency == to,
    rates.leads(route, part, end),
    takes_named_way(route, part.currency, to, via)
  require so_far is some(proceeds) and before.is_worth(proceeds)
  require after.is_worth(before.plus(end.fraction()))

  claim rates.proceeds(earlier + route, parts, to, via) is some(proceeds)
    and after.is_worth(proceeds)

  fraction.sum_step(after, before, end.fraction(), so_far else whole(0), end.fraction())
}

// What one of `from` fetches in `to` by the named way.
internal spec fn Rates.way_rate(self, from: Currency, to: Currency, via: Currency?) -> Fraction {
  middle = via else to
  if from == to { return whole(1) }
  if middle == from or middle == to { return @rate(from, to) }
  @rate(from, middle).times(@rate(middle, to))
}

// Each half of a round trip multiplies by a positive rate, and their product is at most one.
internal proof fn round_trip_rates(rates: Rates, start: Amount, there: Amount, via: Currency?) {
  require rates.can_convert(start.currency, there.currency, via)

  spec out = rates.way_rate(start.currency, there.currency, via)
  spec home = rates.way_rate(there.currency, start.currency, via)

  claim rates.worth(start, there.currency, via) == start.fraction().times(out)
  claim rates.worth(there, start.currency, via) == there.fraction().times(home)
  claim cannot_gain(out, home)

  from = start.currency
  to = there.currency
  middle = via else to
  if way_length(from, to, via) == 1 { quote_cannot_gain(rates, from, to) }
  if way_length(from, to, via) == 2 {
    // The first quote is used once in each direction.
    quote_cannot_gain(rates, from, middle)

    // So is the second.
    quote_cannot_gain(rates, middle, to)
    two_cannot_gain(
      rates.rate(from, middle),
      rates.rate(middle, to),
      rates.rate(to, middle),
      rates.rate(middle, from),
    )
  }
}

internal spec fn cannot_gain(out: Fraction, home: Fraction) -> Bool {
  out.top > 0
    and out.bottom > 0
    and home.top > 0
    and home.bottom > 0
    and out.top * home.top <= out.bottom * home.bottom
}

proof fn quote_cannot_gain(rates: Rates, a: Currency, b: Currency) {
  require rates.get(a, b) is not none

  claim cannot_gain(rates.rate(a, b), rates.rate(b, a))
}

proof fn two_cannot_gain(
  first: Fraction,
  second: Fraction,
  undo_second: Fraction,
  undo_first: Fraction,
) {
  require cannot_gain(first, undo_first), cannot_gain(second, undo_second)

  claim cannot_gain(first.times(second), undo_second.times(undo_first))
}
