// Compares the package with school arithmetic on numbers that are far too long for an Int. The
// reference never cancels as it goes, and reduces its answer by Euclid's plain method, so it shares
// neither a shortcut nor a gcd with the package.
import big { Integer }
import money { Amount, Currency, Quote, Rates, Ratio, Tender, Total }
import random { Rng }
import ../helpers { long_integer }

data School { top: Integer, bottom: Integer }

fn whole(n: Integer) -> School { School { top: n, bottom: Integer.from_int(1) } }

fn School.plus(self, other: School) -> School {
  School {
    top: @top.mul(other.bottom).add(other.top.mul(@bottom)),
    bottom: @bottom.mul(other.bottom),
  }
}

fn School.minus(self, other: School) -> School { @plus(School { ..other, top: other.top.neg() }) }

fn School.times(self, other: School) -> School {
  School { top: @top.mul(other.top), bottom: @bottom.mul(other.bottom) }
}

fn School.over(self, other: School) -> School {
  @times(School { top: other.bottom.mul_int(other.top.sign()), bottom: other.top.abs() })
}

fn School.written(self) -> Text { "{@top}/{@bottom}" }

fn School.lowest_terms(self) -> Text {
  var common = @top.abs(), rest = copy @bottom
  while common.div_rem_floor(rest) is some(division) { (common, rest) = (rest, division.remainder) }
  "{quotient(@top, common, :down)}/{quotient(@bottom, common, :down)}"
}

fn quotient(top: Integer, bottom: Integer, rounding: Round) -> Integer {
  top.div_rounded(bottom, rounding) else panic("no bottom here is zero")
}

fn terms(number: Ratio) -> Text { "{number.numerator}/{number.denominator}" }

// Each fraction in a test is made from the same few long factors, so that there's much to cancel.
data Source { rng: Rng, factors: List<Integer> }

fn Source.new(seed: u64) -> Source {
  var rng = random.new(seed), factors = List<Integer>()
  for _ in 0..5 { factors.push(long_integer(edit rng)) }
  Source { rng, factors }
}

fn Source.factor(edit self) -> Integer { @factors[@rng.below(@factors.size)] }

fn Source.signed(edit self) -> School {
  School { top: @factor().mul(@factor()), bottom: @factor().mul(@factor()).abs() }
}

fn Source.positive(edit self) -> School {
  number = @signed()
  School { ..number, top: number.top.abs() }
}

test "long sums and products are right, and in lowest terms" (seed: u64) {
  var source = Source(seed)
  (a, b) = (source.signed(), source.signed())
  (x, y) = (Ratio.parse(a.written()), Ratio.parse(b.written()))
  expect terms(x) == a.lowest_terms()
  expect terms(x.add(y)) == a.plus(b).lowest_terms()
  expect terms(x.sub(y)) == a.minus(b).lowest_terms()
  expect terms(x.mul(y)) == a.times(b).lowest_terms()
  expect terms(x.div(y)) == a.over(b).lowest_terms()
  expect x.add(y).sub(y) == x and x.mul(y).div(y) == x
}

test "a long decimal or fraction reads back from what's printed" (seed: u64, twos: u8, fives: u8) {
  var source = Source(seed)
  ending = School { top: source.factor(), bottom: Integer.from_int(5).pow(fives).shl(twos) }
  number = Ratio.parse(each(ending, source.signed()).written())
  expect Ratio.parse("{number}") == number
}

test "a long unit is the same unit however it's written" (seed: u64) {
  var source = Source(seed)
  (unit, extra) = (source.positive(), source.positive())
  expect Currency("X", unit.written()) == Currency("X", unit.times(extra).over(extra).written())
  expect Currency("X", unit.written()) != Currency("X", unit.plus(extra).written())
}

// Quotes a pair with either one as its base, and returns what one of `from` fetches in `to`.
fn post(edit source: Source, edit rates: Rates, from: Currency, to: Currency) -> School {
  buy = source.positive()
  sell = buy.plus(source.positive())
  (base, counter) = each((from, to), (to, from))
  rates.put(Quote.parse(base, counter, buy.written(), sell.written()))
  if base == from { buy } else { whole(Integer.from_int(1)).over(sell) }
}

test "a total of long amounts converts exactly at long rates" (
  seed: u64,
  rounding: Round,
  tender: Tender,
) {
  var source = Source(seed), rates = Rates()
  unit = source.positive()
  coin = unit.times(whole(source.factor().abs()))
  (far, middle) = (Currency("A", "1"), Currency("B", "1"))
  home = Currency("C", unit.written(), coin.written())
  first_rate = post(edit source, edit rates, far, middle)
  second_rate = post(edit source, edit rates, middle, home)

  (in_far, in_middle, in_home) = (source.signed(), source.signed(), source.signed())
  total = Total.of([
    Amount.parse(in_home.written(), home),
    Amount.parse(in_middle.written(), middle),
    Amount.parse(in_far.written(), far),
  ])

  worth = in_far.times(first_rate).plus(in_middle).times(second_rate).plus(in_home)
  step = if tender is :cash { coin } else { unit }
  steps = worth.over(step)
  paid = step.times(whole(quotient(steps.top, steps.bottom, rounding)))

  result = rates.convert_total(total, home, rounding, tender, via: middle)
  expect terms(result.exact.value) == worth.lowest_terms()
  expect terms(result.payable.value) == paid.lowest_terms()
  expect terms(result.remainder.value) == worth.minus(paid).lowest_terms()
  expect result.quotes() is [first, second]
    and rates.get(far, middle) == first
    and rates.get(middle, home) == second
}

// Long amounts wait to be added together, and short ones don't, so the list has some of each.
test "a total made from a list is right, and drops a part that cancels" (seed: u64) {
  var source = Source(seed), amounts = List<Amount>()
  (kept, canceled) = (Currency("A", "1"), Currency("B", "1"))
  var sum = whole(Integer.from_int(0))
  for _ in 0..source.rng.below(24) {
    number = if source.rng.below(4) == 0 { whole(source.factor()) } else { source.signed() }
    sum = sum.plus(number)
    other = Amount.parse(number.written(), canceled)
    amounts.extend([Amount.parse(number.written(), kept), other, other.neg()])
  }

  source.rng.shuffle(edit amounts)
  total = Total.of(amounts)
  expect terms(total.get(kept).value) == sum.lowest_terms()
  expect total == Total.of([total.get(kept)])
}
