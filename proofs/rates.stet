// Facts about conversions that the package's proofs use.
part of rates

// The last part's route adds its outcome to the proceeds of the parts before it.
proof fn one_more_route(
  rates: Rates,
  earlier: [Exchange],
  route: [Exchange],
  parts: [Amount],
  to: Currency,
  via: Currency?,
  before: Fraction,
  after: Fraction,
) {
  require parts.size > 0

  spec part = parts[parts.size - 1]
  spec end = if route.last() is some(last) { last.received } else { part }
  spec so_far = rates.proceeds(earlier, parts[..parts.size - 1], to, via)

  require end.currency == to,
    rates.leads(route, part, end),
    takes_named_way(route, part.currency, to, via)
  require so_far is some(proceeds) and before.is_worth(proceeds)
  require after.is_worth(before.plus(end.fraction()))

  claim rates.proceeds(earlier + route, parts, to, via) is some(proceeds)
    and after.is_worth(proceeds)

  prove (earlier + route)[earlier.size..] == route and (earlier + route)[..earlier.size] == earlier
  fraction.sum_step(after, before, end.fraction(), so_far else whole(0), end.fraction())
}
