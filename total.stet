// A sum in several currencies at once, such as "12.50 EUR + 3.00 USD".
part proofs/total

import ./amount { Amount }
import ./currency { Currency, Tender }
import ./fraction { Fraction, sum_of, whole }
import ./ratio { Ratio, fractions }
import ./rounded { Rounded }
import ./sorting { sort_provably }
import ./statement { NoSuchLine, Statement, check_position }
import ./weights { InvalidWeights, checked_sum, fault_of }

// Each currency has its own figure. One that comes to zero is dropped, so `==` compares values.
pub type Total { figures: Map<Currency, Ratio> }
  claim every _, figure in @figures { figure.fraction().top != 0 }

pub Total is Equal

pub Total is Shown {
  fn text(self) -> Text {
    if @is_zero() { "0" } else { @parts().map(part => "{part}").join(" + ") }
  }
}

// The total's figure for one currency, for use in claims.
pub spec fn Total.held(self, currency: Currency) -> Fraction {
  if @figures.get(currency) is some(figure) { figure.fraction() } else { whole(0) }
}

// Two totals are `==` exactly when they hold the same of every currency.
pub proof fn Total.equals_by_value(self, other: Total) {
  claim (self == other)
    == every currency: Currency { @held(currency).is_worth(other.held(currency)) }

  prove every currency: Currency {
    @held(currency).is_worth(other.held(currency))
      == (@figures.get(currency) == other.figures.get(currency))
  } by {
    if @figures.get(currency) is some(a) and other.figures.get(currency) is some(b) {
      a.equals_by_value(b)
    }
  }
}

// Returns a total with nothing in it.
pub fn Total.new() -> Total {
  claim every currency: Currency { result.held(currency) == whole(0) }

  Total { figures: Map() }
}

// Adds up a list, far faster than by `add` if its sums are long.
pub fn Total.of(amounts: [Amount]) -> Total {
  claim every currency: Currency { result.held(currency).is_worth(sum_in(currency, amounts)) }

  var total = Total(), waiting: Waiting = Map()
  for at, amount in amounts {
    invariant every currency: Currency {
      total.held(currency)
        .plus(waiting_in(currency, waiting))
        .is_worth(sum_in(currency, amounts[..at]))
    }

    spec before = total.held(amount.currency)
    spec waited = waiting_in(amount.currency, waiting)
    if not total.add_if_quick(amount) {
      waiting.get_or_insert(amount.currency, []).push(amount.value)
    }

    proof fraction.either_part(
      before,
      waited,
      sum_in(amount.currency, amounts[..at]),
      amount.fraction(),
      total.held(amount.currency),
    )
  }

  total.add_all(waiting)
  total
}

// The values that would be slow to add one at a time. ratio_sums.stet says why.
type Waiting = Map<Currency, List<Ratio>>

// Does what `add` does, or returns false if that would be slow. It doesn't call `add`, since a
// second lookup of the currency would slow a total of several currencies by a quarter or more.
inline fn Total.add_if_quick(edit self, amount: Amount) -> Bool {
  figure: read Ratio? = @figures.get(amount.currency)
  if figure is some(held) and not held.is_quick_to_add(amount.value) { return false }
  @put(amount.currency, add_to(figure, amount.value))
  true
}

fn Total.add_all(edit self, waiting: Waiting) {
  claim every currency: Currency {
    @held(currency).is_worth((old self).held(currency).plus(waiting_in(currency, waiting)))
  }

  for currency, values in waiting { @put(currency, @get(currency).value.add_all(values)) }
}

// The sum of what has yet to be added in one currency.
spec fn waiting_in(currency: Currency, waiting: Waiting) -> Fraction {
  claim result.bottom > 0

  if waiting.get(currency) is some(values) { sum_of(fractions(values)) } else { whole(0) }
}

// The sum of those amounts that are in one currency.
pub spec fn sum_in(currency: Currency, amounts: [Amount]) -> Fraction {
  claim result.bottom > 0

  last = amounts.last() else return whole(0)
  earlier = sum_in(currency, amounts[..amounts.size - 1])
  if last.currency == currency { earlier.plus(last.fraction()) } else { earlier }
}

// Returns the part that's in one currency, which may be zero.
pub fn Total.get(self, currency: Currency) -> Amount {
  claim result.currency == currency and result.fraction() == @held(currency)

  Amount { value: @figures.get(currency) else Ratio.from_int(0), currency }
}

// Returns each part that isn't zero, in the order of their codes. If two share a code, the one with
// the larger unit comes first, and then the one with the larger coin.
pub fn Total.parts(self) -> List<Amount> {
  claim every part in result {
    part.fraction() == @held(part.currency) and part.fraction().top != 0
  }

  claim every currency: Currency {
    @held(currency).top == 0 or result.any(part => part.currency == currency)
  }

  claim every i in 0..result.size {
    every j in 0..i { result[i].currency != result[j].currency }
  }

  claim result.strictly_sorted((a, b) => a.currency.precedes(b.currency))

  amounts = @figures.map((currency, value) => Amount { value, currency })
  proof can_be_sorted(amounts)
  parts = sort_provably(amounts)
  proof no_ties(parts)
  parts
}

pub fn Total.is_zero(self) -> Bool {
  claim result == every currency: Currency { @held(currency).top == 0 }

  @figures.is_empty()
}

pub fn Total.add(edit self, amount: Amount) {
  claim @held(amount.currency).is_worth((old self).held(amount.currency).plus(amount.fraction()))
  claim every other: Currency {
    other == amount.currency or @held(other) == (old self).held(other)
  }

  @put(amount.currency, add_to(@figures.get(amount.currency), amount.value))
}

// Adds to a currency's figure, which is none if the total has no part in it.
inline fn add_to(figure: read Ratio?, value: Ratio) -> Ratio {
  spec before = if figure is some(held) { held.fraction() } else { whole(0) }

  claim result.fraction().is_worth(before.plus(value.fraction()))

  if figure is some(held) { held.add(value) } else { value }
}

// Sets one currency's figure, or drops it if it's zero.
inline fn Total.put(edit self, currency: Currency, take figure: Ratio) {
  claim @held(currency) == (old figure).fraction()
  claim every other: Currency { other == currency or @held(other) == (old self).held(other) }

  if figure.sign() == 0 { _ = @figures.swap_remove(currency) } else { @figures[currency] = figure }
}

pub fn Total.sub(edit self, amount: Amount) {
  claim @held(amount.currency).is_worth((old self).held(amount.currency).minus(amount.fraction()))
  claim every other: Currency {
    other == amount.currency or @held(other) == (old self).held(other)
  }

  @add(amount.neg())
}

pub fn Total.add_total(edit self, other: Total) {
  claim every currency: Currency {
    @held(currency).is_worth((old self).held(currency).plus(other.held(currency)))
  }

  for currency, value in other.figures { @add(Amount { value, currency }) }
}

// Multiplies every part, without rounding.
pub fn Total.scale(self, factor: Ratio) -> Total {
  claim every currency: Currency {
    result.held(currency).is_worth(@held(currency).times(factor.fraction()))
  }

  var scaled = Total()
  if factor.sign() == 0 { return scaled }
  for currency, value in @figures { scaled.figures[currency] = value.mul(factor) }
  scaled
}

// Rounds each part in its own currency, in the order of `parts`.
pub fn Total.round(self, rounding: Round, tender: Tender = :account) -> List<Rounded> {
  claim result.size == @parts().size
  claim every at, part in @parts() {
    result[at].exact == part
      and result[at].is_rounded(rounding, tender)
      and result[at].exchanges.is_empty()
  }

  var rounded = List<Rounded>()
  for part in @parts() { rounded.push(part.round(rounding, tender)) }
  rounded
}

// Splits each part in its own currency, in the order of `parts`. Bad weights are refused even if
// there are no parts.
pub fn Total.split(
  self,
  weights: [Ratio],
  rounding: Round,
  tender: Tender = :account,
) -> List<Statement> fails InvalidWeights {
  claim succeeds == (fault_of(weights) is none)
  claim if fails InvalidWeights(reason) { fault_of(weights) == reason }
  claim if succeeds {
    result.size == @parts().size and every at, part in @parts() {
      result[at].splits(part, weights) and result[at].is_rounded(rounding, tender, balancing: none)
    }
  }

  sum = checked_sum(weights)
  @parts().map(part => Statement.of_shares(part, weights, sum, rounding, tender, balancing: none))
}

// Splits each part as `Amount.split_balanced` does, with the same share balancing in each. A bad
// position is refused even if there are no parts.
pub fn Total.split_balanced(
  self,
  weights: [Ratio],
  rounding: Round,
  balancing: Int,
  tender: Tender = :account,
) -> List<Statement> fails InvalidWeights | NoSuchLine {
  claim succeeds == (fault_of(weights) is none and 0 <= balancing < weights.size)
  claim if fails InvalidWeights(reason) { fault_of(weights) == reason }
  claim if fails NoSuchLine(bad) {
    fault_of(weights) is none and bad.index == balancing and bad.line_count == weights.size
  }

  claim if succeeds {
    result.size == @parts().size and every at, part in @parts() {
      result[at].splits(part, weights) and result[at].is_rounded(rounding, tender, balancing)
    }
  }

  sum = checked_sum(weights)
  check_position(balancing, weights.size)
  @parts().map(part => Statement.of_shares(part, weights, sum, rounding, tender, balancing))
}
