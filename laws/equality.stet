// Values are equal by what they're worth, and not by how they were made.
part of proved

// `==` on amounts goes by what they're worth, however each was worked out.
pub proof fn amounts_equal_by_value(a: Amount, b: Amount) {
  claim (a == b) == (a.currency == b.currency and a.fraction().is_worth(b.fraction()))

  a.value.equals_by_value(b.value)
}

// Two declarations are one currency exactly when their codes and their units' values agree.
pub proof fn currencies_equal_by_value(a: Currency, b: Currency) {
  claim (a == b)
    == (a.code == b.code
      and a.unit.fraction().is_worth(b.unit.fraction())
      and a.cash_unit.fraction().is_worth(b.cash_unit.fraction()))

  a.unit.equals_by_value(b.unit)
}

// A number that's saved as text, as a remainder may be, comes back the same.
pub fn print_and_read(number: Ratio) -> Ratio {
  claim succeeds and result == number

  text = "{number}"
  back = Ratio.parse(text)
  proof back.equals_by_value(number)
  back
}

// The order of adding leaves no trace in a total's parts.
pub proof fn equal_totals_list_alike(a: Total, b: Total) {
  require a == b

  claim a.parts() == b.parts()

  total.one_listing(a, b, a.parts(), b.parts())
}
