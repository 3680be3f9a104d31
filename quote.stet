// A dealer's two rates for a pair of currencies, and the choice between them.
import ./amount { Amount }
import ./currency { Currency }
import ./fraction { Fraction, written_value }
import ./ratio { NotANumber, Ratio }

// Both rates are the price of one `base` in `counter`, from the dealer's side of the desk.
pub type Quote {
  pub readonly base: Currency,
  pub readonly counter: Currency,
  pub readonly buy: Ratio,   // what the dealer pays you for one `base`
  pub readonly sell: Ratio,  // what the dealer charges you for one
}
  claim @base != @counter
  claim @buy.fraction().top > 0 and @sell.fraction().top > 0
  claim not @sell.fraction().is_below(@buy.fraction())

pub Quote is Equal

pub Quote is Shown {
  fn text(self) -> Text { "{@base}/{@counter} buy {@buy} sell {@sell}" }
}

pub type InvalidQuote = same_currency | rate_not_positive | buy_above_sell

pub InvalidQuote is Shown {
  fn text(self) -> Text {
    match self {
      :same_currency => "a quote needs two different currencies"
      :rate_not_positive => "a quote's rates have to be more than zero"
      :buy_above_sell =>
        "the dealer's buying rate is above its selling rate, so they may be swapped"
    }
  }
}

// Whether a quote with these terms really has this fault.
pub spec fn InvalidQuote.is_true_of(
  self,
  base: Currency,
  counter: Currency,
  buy: Fraction,
  sell: Fraction,
) -> Bool {
  match self {
    :same_currency => base == counter
    :rate_not_positive => buy.top <= 0 or sell.top <= 0
    :buy_above_sell => sell.is_below(buy)
  }
}

pub fn Quote.new(base: Currency, counter: Currency, buy: Ratio, sell: Ratio) -> Quote
    fails InvalidQuote {
  claim succeeds
    == (base != counter and buy.sign() > 0 and sell.sign() > 0 and buy.compare(sell) <= 0)
  claim if succeeds {
    result.base == base and result.counter == counter and result.buy == buy and result.sell == sell
  }

  claim if fails InvalidQuote(reason) {
    reason.is_true_of(base, counter, buy.fraction(), sell.fraction())
  }

  if base == counter { fail :same_currency }
  if buy.sign() <= 0 or sell.sign() <= 0 { fail :rate_not_positive }

  // With such rates, anyone could make money by changing it there and back.
  if sell.compare(buy) < 0 { fail :buy_above_sell }
  Quote { base, counter, buy, sell }
}

// Reads the rates as `Ratio.parse` does, as in `Quote.parse(eur, usd, buy: "1.08", sell: "1.10")`.
pub fn Quote.parse(base: Currency, counter: Currency, buy: Str, sell: Str) -> Quote
    fails InvalidQuote | NotANumber {
  claim succeeds
    == (base != counter
      and written_value(buy) is some(low)
      and written_value(sell) is some(high)
      and low.top > 0
      and not high.is_below(low))
  claim if succeeds { result.base == base and result.counter == counter }
  claim if succeeds { result.buy.is_written(buy) and result.sell.is_written(sell) }
  claim if fails NotANumber(bad) {
    (bad.text == buy or bad.text == sell) and written_value(bad.text) is none
  }

  claim if fails InvalidQuote(reason) {
    written_value(buy) is some(low)
      and written_value(sell) is some(high)
      and reason.is_true_of(base, counter, low, high)
  }

  buy_rate = Ratio.parse(buy)
  sell_rate = Ratio.parse(sell)
  proof ratio.compare_as_written(sell_rate, sell, buy_rate, buy)
  Quote(base, counter, buy_rate, sell_rate)
}

// Whether the dealer bought the base currency or sold it.
pub type Side = buy | sell

// One use of a quote. Both amounts are exact.
pub type Exchange {
  pub readonly given: Amount,
  pub readonly received: Amount,
  pub readonly quote: Quote,
  pub readonly side: Side,
}
  claim match @side {
    :buy => @given.currency == @quote.base
      and @received.currency == @quote.counter
      and @received.fraction().is_worth(@given.fraction().times(@quote.buy.fraction()))
    :sell => @given.currency == @quote.counter
      and @received.currency == @quote.base
      and @received.fraction().is_worth(@given.fraction().times(@quote.sell.fraction().inverse()))
  }

pub Exchange is Equal

pub Exchange is Shown {
  fn text(self) -> Text {
    rate = if @side is :buy { @quote.buy } else { @quote.sell }
    "{@given} -> {@received} at {@quote.base}/{@quote.counter} {@side.name} {rate}"
  }
}

// Changes an amount into the quote's other currency, or returns none if it's in neither of them.
pub fn Quote.exchange(self, given: Amount) -> Exchange? {
  claim (result is not none) == (given.currency == @base or given.currency == @counter)
  claim if result is some(exchange) { exchange.given == given and exchange.quote == self }

  if given.currency == @base {
    received = Amount { value: given.value.mul(@buy), currency: @counter }
    Exchange { given, received, quote: self, side: :buy }
  } else if given.currency == @counter {
    received = Amount { value: given.value.mul(@sell.inverse()), currency: @base }
    Exchange { given, received, quote: self, side: :sell }
  } else {
    none
  }
}
