// Money in several currencies: exact amounts, mixed totals, and conversion through quoted rates,
// where every rounding leaves a remainder that the caller can see.

pub module

must only panic explicitly

import ./amount
import ./currency
import ./fraction
import ./quote
import ./rates
import ./ratio
import ./rounded
import ./statement
import ./total
import ./weights

pub type Fraction = fraction.Fraction

pub type Ratio = ratio.Ratio
pub type DivisionByZero = ratio.DivisionByZero
pub type NotANumber = ratio.NotANumber

pub type Currency = currency.Currency
pub type InvalidCurrency = currency.InvalidCurrency

pub type Amount = amount.Amount
pub type CurrencyMismatch = amount.CurrencyMismatch
pub type UnitsError = amount.UnitsError

pub type Tender = currency.Tender
pub type Rounded = rounded.Rounded
pub type Total = total.Total

pub type Statement = statement.Statement
pub type WrongCurrency = statement.WrongCurrency
pub type NoSuchLine = statement.NoSuchLine
pub type InvalidWeights = weights.InvalidWeights

pub type Quote = quote.Quote
pub type InvalidQuote = quote.InvalidQuote
pub type Side = quote.Side
pub type Exchange = quote.Exchange
pub type Rates = rates.Rates
pub type NoQuote = rates.NoQuote
