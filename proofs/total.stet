// Why a total's parts have just one order.
part of total

proof fn can_be_sorted(parts: [Amount]) {
  claim is_strict_weak_order(parts, (a, b) => a.currency.precedes(b.currency))

  prove every a in parts {
    every b in parts {
      every c in parts { is_strict_order(a.currency, b.currency, c.currency) }
    }
  } by {
    order_is_strict(a.currency, b.currency, c.currency)
  }
}

proof fn no_ties(parts: [Amount]) {
  require every i in 0..parts.size {
    every j in 0..i { parts[i].currency != parts[j].currency }
  }

  claim if parts.sorted((a, b) => a.currency.precedes(b.currency)) {
    parts.strictly_sorted((a, b) => a.currency.precedes(b.currency))
  }

  prove every i in 0..parts.size {
    every j in 0..i {
      parts[i].currency.precedes(parts[j].currency) or parts[j].currency.precedes(parts[i].currency)
    }
  } by {
    order_is_strict(parts[i].currency, parts[j].currency, parts[j].currency)
  }
}

// The order of currencies has no ties and no cycles.
spec fn is_strict_order(a: Currency, b: Currency, c: Currency) -> Bool {
  not (a.precedes(b) and b.precedes(a))
    and (a == b or a.precedes(b) or b.precedes(a))
    and (not a.precedes(c) or a.precedes(b) or b.precedes(c))
}

proof fn order_is_strict(a: Currency, b: Currency, c: Currency) {
  claim is_strict_order(a, b, c)

  a.unit.equals_by_value(b.unit)
  a.cash_unit.equals_by_value(b.cash_unit)
}

internal proof fn one_listing(a: Total, b: Total, a_parts: [Amount], b_parts: [Amount]) {
  require a == b, a.has_parts(a_parts), b.has_parts(b_parts)
  require a_parts.strictly_sorted((x, y) => x.currency.precedes(y.currency))
  require b_parts.strictly_sorted((x, y) => x.currency.precedes(y.currency))

  claim a_parts == b_parts

  prove every currency: Currency { a.held(currency) == b.held(currency) }
  prove every part in a_parts { b_parts.has(part) } by { is_listed(b, b_parts, part) }

  same_members_sorted(a_parts, b_parts, (x, y) => x.currency.precedes(y.currency))
}

internal spec fn Total.has_parts(self, parts: [Amount]) -> Bool {
  (every part in parts {
    part.fraction() == @held(part.currency) and part.fraction().top != 0
  })
    and every currency: Currency {
      @held(currency).top == 0 or parts.any(part => part.currency == currency)
    }
}

proof fn is_listed(total: Total, parts: [Amount], part: Amount) {
  require total.has_parts(parts),
    part.fraction() == total.held(part.currency),
    part.fraction().top != 0

  claim parts.has(part)

  if parts.first_where(other => other.currency == part.currency) is some(found) {
    found.value.equals_by_value(part.value)
  }
}
