// Why a printed number reads back the same.
part of fraction

internal spec fn are_digits(text: [u8]) -> Bool {
  every c in text { '0' <= c <= '9' }
}

// The number that has these digits before and after its point.
internal spec fn decimal_value(before: [u8], after: [u8]) -> Fraction {
  Fraction { top: value_of_digits(before + after, 10), bottom: big.power(10, after.size) }
}

// Zeros in front of a whole number don't change it.
internal proof fn leading_zeros(n: Int, width: Int) {
  require n >= 0

  claim are_digits(decimal(n).pad_start(width, '0'))
  claim value_of_digits(decimal(n).pad_start(width, '0'), 10) == n
}

// Nor do zeros after a decimal's last place.
internal proof fn trailing_zeros(before: [u8], short: [u8], long: [u8]) {
  require short.size <= long.size, long[..short.size] == short
  require every i in short.size..long.size { long[i] == '0' }
  decreases long.size

  claim decimal_value(before, short).is_worth(decimal_value(before, long))

  if long.size > short.size {
    shorter = long[..long.size - 1]
    trailing_zeros(before, short, shorter)
  }
}

internal proof fn decimal_reads_back(before: [u8], after: [u8]) {
  require before.size > 0, are_digits(before), are_digits(after)

  spec text = if after.is_empty() { before } else { before + ['.'] + after }

  claim written_value(text) == decimal_value(before, after)
  claim written_value(['-'] + text) == decimal_value(before, after).negated()
}

internal proof fn fraction_reads_back(number: Fraction) {
  require number.bottom > 0

  claim written_value(signed_decimal(number.top) + ['/'] + signed_decimal(number.bottom)) == number

  top = decimal(number.top.abs())
  text = top + ['/'] + decimal(number.bottom)
  prove text.find('/') == top.size
}
