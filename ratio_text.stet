// Reading and printing a ratio.
part of ratio

pub data NotANumber { text: Text }

pub NotANumber is Shown {
  fn text(self) -> Text { "\"{@text}\" isn't a number such as 12.50 or 1/3" }
}

// Reads a decimal such as "-12.50", or a fraction of whole numbers such as "-1/3", without
// rounding.
pub fn Ratio.parse(text: Str) -> Ratio fails NotANumber {
  claim succeeds == (written_value(text) is not none)
  claim if fails NotANumber(bad) { bad.text == text }
  claim if succeeds { result.is_written(text) }

  Ratio.read(text) else fail NotANumber { text }
}

// Whether the text is a way to write this number.
pub spec fn Ratio.is_written(self, text: [u8]) -> Bool {
  written_value(text) is some(value) and @fraction().is_worth(value)
}

pub Ratio is Shown, FromText {
  fn text(self) -> Text { @padded_text(0) }

  // A comma is refused, since "1,250" has two meanings. So is an exponent, since "1e999999999"
  // would fill the memory.
  fn read(text: Str) -> Ratio? {
    if text.strip_prefix("-") is some(rest) { return (try read_unsigned(rest)).neg() }
    read_unsigned(text.strip_prefix("+") else text)
  }
}

fn read_unsigned(text: Str) -> Ratio? {
  claim (result is not none) == (unsigned_value(text) is not none)
  claim if result is some(number) and unsigned_value(text) is some(value) {
    number.fraction().is_worth(value)
  }

  if text.cut('/') is (top, some(bottom)) {
    numerator = try read_digits(top)
    denominator = try read_digits(bottom)
    return if denominator.is_zero() { none } else { reduce(numerator, denominator) }
  }

  (before, after) = text.cut('.')
  places = after else ""
  reduce(try read_digits(before + places), Integer.from_int(10).pow(places.size))
}

fn read_digits(text: Str) -> Integer? {
  (try Nat.parse_decimal(text, system.no_limit)).to_integer()
}

// Writes the number exactly: as a decimal with at least `min_places` places if it has one that
// ends, and otherwise as a fraction.
pub fn Ratio.padded_text(self, min_places: Size) -> Text {
  claim @is_written(result)

  (whole_part, places) = @decimal_digits() else {
    proof fraction.fraction_reads_back(@fraction())
    return "{@numerator}/{@denominator}"
  }

  sign = if @numerator.negative { "-" } else { "" }
  padded = places.pad_end(min_places, '0')
  proof fraction.trailing_zeros(whole_part, places, padded)
  proof fraction.worth_chain(
    @fraction().abs(),
    decimal_value(whole_part, places),
    decimal_value(whole_part, padded),
  )
  proof fraction.decimal_reads_back(whole_part, padded)
  if padded.is_empty() { "{sign}{whole_part}" } else { "{sign}{whole_part}.{padded}" }
}

// Returns how many places the number takes as a decimal, or none if it never ends, as with 1/3.
pub fn Ratio.decimal_places(self) -> Size? {
  (_, places) = try @decimal_digits()
  places.size
}

// Returns the digits before and after the point, or none if they never end.
fn Ratio.decimal_digits(self) -> (Text, Text)? {
  claim if result is some((before, after)) {
    before.size > 0
      and are_digits(before)
      and are_digits(after)
      and @fraction().abs().is_worth(decimal_value(before, after))
  }

  // A decimal ends if its denominator is all twos and fives, and it has fewer of those than bits.
  enough_places = @denominator.magnitude.bit_length()
  shifted = @numerator.abs().mul(Integer.from_int(10).pow(enough_places))
  division = shifted.div_rem_truncated(@denominator) else panic("a denominator isn't zero")
  if not division.remainder.is_zero() { return none }

  digits = division.quotient.decimal().pad_start(enough_places + 1, '0')
  proof fraction.leading_zeros(division.quotient.value(), enough_places + 1)
  whole_part = digits.first_bytes(digits.size - enough_places)
  places = digits.last_bytes(enough_places)
  trimmed = places.trim_end_chars("0")
  prove are_digits(digits) and value_of_digits(digits, 10) == division.quotient.value()
  prove places.size == enough_places and whole_part.bytes + places.bytes == digits.bytes
  prove @fraction().abs().is_worth(decimal_value(whole_part, places))
  proof fraction.trailing_zeros(whole_part, trimmed, places)
  (whole_part, trimmed)
}
