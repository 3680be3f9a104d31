// An exact amount of one currency.
import ./currency { Currency, Tender }
import ./fraction { Fraction, whole, written_value }
import ./ratio { NotANumber, Ratio }
import ./rounded { Rounded }
import ./sorting { Ranked }
import ./statement { NoSuchLine, Statement, check_position }
import ./weights { InvalidWeights, checked_sum, fault_of }

// `value` counts the currency's main unit, such as dollars. It may fall between two smallest units,
// as a third of a dollar does.
pub data Amount { value: Ratio, currency: Currency }

// The amount's value, for use in claims.
pub spec fn Amount.fraction(self) -> Fraction { @value.fraction() }

// The same, counted in smallest units, or in coins for cash.
pub spec fn Amount.in_steps(self, tender: Tender) -> Fraction {
  @fraction().times(@currency.step_fraction(tender).inverse())
}

pub Amount is Shown {
  // Prints the exact value, as in "5.00 USD", "0.004 USD" or "1/3 USD".
  fn text(self) -> Text {
    spec ending = " ".bytes + @currency.code.bytes

    claim result.bytes.strip_suffix(ending) is some(number) and @value.is_written(number)

    "{@value.padded_text(@currency.unit.decimal_places() else 0)} {@currency}"
  }
}

// A total lists its parts in the order of their currencies. Users can't reach this trait.
pub Amount is Ranked {
  fn is_before(self, other: Amount) -> Bool { @currency.is_before(other.currency) }
  spec fn precedes(self, other: Amount) -> Bool { @currency.precedes(other.currency) }
}

pub data CurrencyMismatch { left: Currency, right: Currency }

pub CurrencyMismatch is Shown {
  fn text(self) -> Text {
    if @left.code == @right.code {
      "{@left} was declared twice, with different units"
    } else {
      "{@left} and {@right} can't be combined without a quote"
    }
  }
}

pub type UnitsError = not_whole | too_large

pub UnitsError is Shown {
  fn text(self) -> Text {
    match self {
      :not_whole => "the amount isn't a whole number of smallest units, so round it first"
      :too_large => "the amount has more smallest units than an Int can hold"
    }
  }
}

// Reads a number as `Ratio.parse` does, as in `Amount.parse("19.99", usd)`. It never rounds.
pub fn Amount.parse(text: Str, currency: Currency) -> Amount fails NotANumber {
  claim succeeds == (written_value(text) is not none)
  claim if fails NotANumber(bad) { bad.text == text }
  claim if succeeds {
    result.currency == currency and result.value.is_written(text)
  }

  Amount { value: Ratio.parse(text), currency }
}

// Returns `count` of the currency's smallest unit, such as cents.
pub fn Amount.from_units(count: Int, currency: Currency) -> Amount {
  claim result.currency == currency
  claim result.fraction().is_worth(currency.unit.fraction().times(whole(count)))

  Amount { value: currency.unit.mul(Ratio.from_int(count)), currency }
}

// Returns the number of smallest units, for a database or a payment service. It never rounds.
pub fn Amount.to_units(self) -> Int fails UnitsError {
  claim (fails UnitsError.not_whole) == not @fraction().is_multiple_of(@currency.unit.fraction())
  claim if fails UnitsError.too_large {
    not (Int.min_value() <= @fraction().steps(@currency.unit.fraction()) <= Int.max_value())
  }

  claim if succeeds {
    @fraction().is_worth(@currency.unit.fraction().times(whole(result)))
  }

  count = @value.exact_steps(@currency.unit) else fail UnitsError.not_whole
  proof fraction.counts_steps(@fraction(), @currency.unit.fraction(), count.value())
  count.to_int() else fail UnitsError.too_large
}

// To add amounts of different currencies, use a Total.
pub fn Amount.add(self, other: Amount) -> Amount fails CurrencyMismatch {
  claim fails == (@currency != other.currency)
  claim if fails CurrencyMismatch(pair) { pair.left == @currency and pair.right == other.currency }
  claim if succeeds { result.currency == @currency }
  claim if succeeds {
    result.fraction().is_worth(@fraction().plus(other.fraction()))
  }

  @check_same_currency(other)
  Amount { value: @value.add(other.value), currency: copy @currency }
}

pub fn Amount.sub(self, other: Amount) -> Amount fails CurrencyMismatch {
  claim fails == (@currency != other.currency)
  claim if fails CurrencyMismatch(pair) { pair.left == @currency and pair.right == other.currency }
  claim if succeeds { result.currency == @currency }
  claim if succeeds {
    result.fraction().is_worth(@fraction().minus(other.fraction()))
  }

  @add(other.neg())
}

pub fn Amount.neg(self) -> Amount {
  claim result.currency == @currency and result.fraction() == @fraction().negated()

  Amount { value: @value.neg(), currency: @currency }
}

// Multiplies by a quantity, a share or a tax rate, without rounding.
pub fn Amount.scale(self, factor: Ratio) -> Amount {
  claim result.currency == @currency
  claim result.fraction().is_worth(@fraction().times(factor.fraction()))

  Amount { value: @value.mul(factor), currency: copy @currency }
}

// Rounds to the currency's smallest unit, or with `:cash` to its smallest coin.
pub fn Amount.round(self, rounding: Round, tender: Tender = :account) -> Rounded {
  claim result.exact == self and result.is_rounded(rounding, tender) and result.exchanges.is_empty()

  Rounded.of(self, rounding, tender, [])
}

// Returns the statement of this amount's shares, one for each weight. A share is exactly the amount
// times its weight, divided by the sum of the weights.
pub fn Amount.split(self, weights: [Ratio], rounding: Round, tender: Tender = :account) -> Statement
    fails InvalidWeights {
  claim succeeds == (fault_of(weights) is none)
  claim if fails InvalidWeights(reason) { fault_of(weights) == reason }
  claim if succeeds {
    result.splits(self, weights) and result.is_rounded(rounding, tender, balancing: none)
  }

  Statement.of_shares(self, weights, checked_sum(weights), rounding, tender, balancing: none)
}

// Splits into the same exact shares, and lets the one at index `balancing` take the odd cent, as in
// `Statement.balanced`.
pub fn Amount.split_balanced(
  self,
  weights: [Ratio],
  rounding: Round,
  balancing: Int,
  tender: Tender = :account,
) -> Statement fails InvalidWeights | NoSuchLine {
  claim succeeds == (fault_of(weights) is none and 0 <= balancing < weights.size)
  claim if fails InvalidWeights(reason) { fault_of(weights) == reason }
  claim if fails NoSuchLine(bad) {
    fault_of(weights) is none and bad.index == balancing and bad.line_count == weights.size
  }

  claim if succeeds {
    result.splits(self, weights) and result.is_rounded(rounding, tender, balancing)
  }

  sum = checked_sum(weights)
  check_position(balancing, weights.size)
  Statement.of_shares(self, weights, sum, rounding, tender, balancing)
}

// Returns -1, 0 or 1 as this amount is less than, equal to or greater than `other`.
pub fn Amount.compare(self, other: Amount) -> Int fails CurrencyMismatch {
  claim fails == (@currency != other.currency)
  claim if fails CurrencyMismatch(pair) { pair.left == @currency and pair.right == other.currency }
  claim if succeeds { result == @value.compare(other.value) }

  @check_same_currency(other)
  @value.compare(other.value)
}

fn Amount.check_same_currency(self, other: Amount) {
  if @currency != other.currency {
    fail CurrencyMismatch { left: copy @currency, right: other.currency }
  }
}
