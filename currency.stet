// A currency, as the program's author declares it. None are built in.
import ./fraction { Fraction, written_value }
import ./ratio { NotANumber, Ratio }

// Two currencies are the same only if their codes and both of their units are.
pub type Currency {
  pub readonly code: Text,
  pub readonly unit: Ratio,       // the smallest amount that an account can hold
  pub readonly cash_unit: Ratio,  // the smallest amount that can be paid in coins
}
  claim @unit.fraction().top > 0 and @cash_unit.fraction().top > 0
  claim @cash_unit.fraction().is_multiple_of(@unit.fraction())

pub Currency is Equal

pub Currency is Shown {
  fn text(self) -> Text { @code }
}

pub type InvalidCurrency = blank_code | unit_not_positive | cash_unit_not_a_multiple

pub InvalidCurrency is Shown {
  fn text(self) -> Text {
    match self {
      :blank_code => "a currency needs a code"
      :unit_not_positive => "a currency's units have to be more than zero"
      :cash_unit_not_a_multiple => "a cash unit has to be a whole number of smallest units"
    }
  }
}

// Declares a currency, as in `Currency("CHF", "0.01", cash_unit: "0.05")`. Without a `cash_unit`,
// the smallest unit is also the smallest coin.
pub fn Currency.new(code: Str, unit: Str, cash_unit: Str? = none) -> Currency
    fails InvalidCurrency | NotANumber {
  claim succeeds
    == (not code.is_blank()
      and written_value(unit) is some(unit_value)
      and written_value(cash_unit else unit) is some(cash_value)
      and unit_value.top > 0
      and cash_value.top > 0
      and cash_value.is_multiple_of(unit_value))
  claim if succeeds {
    result.code == code
      and result.unit.is_written(unit)
      and result.cash_unit.is_written(cash_unit else unit)
  }

  // The reason for a refusal is true of what was given.
  claim if fails NotANumber(bad) {
    (bad.text == unit or bad.text == (cash_unit else unit)) and written_value(bad.text) is none
  }

  claim if fails InvalidCurrency(reason) {
    written_value(unit) is some(unit_value)
      and written_value(cash_unit else unit) is some(cash_value)
      and match reason {
        :blank_code => code.is_blank()
        :unit_not_positive => unit_value.top <= 0 or cash_value.top <= 0
        :cash_unit_not_a_multiple =>
          unit_value.top > 0 and not cash_value.is_multiple_of(unit_value)
      }
  }

  smallest = Ratio.parse(unit)
  coin = Ratio.parse(cash_unit else unit)
  proof ratio.compare_as_written(coin, cash_unit else unit, smallest, unit)
  if code.is_blank() { fail InvalidCurrency.blank_code }
  if smallest.sign() <= 0 or coin.sign() <= 0 { fail InvalidCurrency.unit_not_positive }
  if coin.exact_steps(smallest) is none { fail InvalidCurrency.cash_unit_not_a_multiple }
  Currency { code, unit: smallest, cash_unit: coin }
}

// The order in which currencies are listed: by code, then the larger unit first, and then the
// larger coin. Every field has a say, so that two different currencies never tie.
internal fn Currency.is_before(self, other: Currency) -> Bool {
  claim result == @precedes(other)

  proof @unit.equals_by_value(other.unit)
  if @code != other.code { return @code < other.code }
  by_unit = @unit.compare(other.unit)
  if by_unit != 0 { by_unit > 0 } else { @cash_unit.compare(other.cash_unit) > 0 }
}

// The same order, for use in claims.
pub spec fn Currency.precedes(self, other: Currency) -> Bool {
  opaque

  @code < other.code
    or (@code == other.code and other.unit.fraction().is_below(@unit.fraction()))
    or (@code == other.code
      and @unit == other.unit
      and other.cash_unit.fraction().is_below(@cash_unit.fraction()))
}

// How an amount is paid: to or from an account, as by card, or in coins and notes.
pub type Tender = account | cash

// Returns the smallest amount that can be paid this way.
pub fn Currency.step(self, tender: Tender) -> read Ratio {
  claim result.fraction() == @step_fraction(tender)

  match tender {
    :account => @unit
    :cash => @cash_unit
  }
}

// The same, for use in claims. It's spelled out again on purpose, as a check on `step`: if claims
// called that, they would still hold with the unit and the coin swapped.
pub spec fn Currency.step_fraction(self, tender: Tender) -> Fraction {
  (if tender is :cash { @cash_unit } else { @unit }).fraction()
}
