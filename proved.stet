// The list of the package's laws, which are its claims about several calls. They're in laws/, by
// subject, and the lemmas behind them and every other claim are in proofs/. This file has to have
// this name for `stet prove` to start from it, and users can't import it.
part laws/equality, laws/refunds, laws/round_trips, laws/statements, proofs/refunds

import big
import ./amount { Amount }
import ./apportion { is_as_good, is_choice }
import ./currency { Currency, Tender }
import ./divisors
import ./fraction { Fraction, sum_of, whole }
import ./quote { Quote }
import ./rates { NoQuote, Rates, round_trip_rates }
import ./ratio { Ratio, fractions }
import ./rounded { Rounded }
import ./statement { Statement, giving_way, leaning_alone, leanings_of }
import ./total { Total }
import ./weights { fault_of }
