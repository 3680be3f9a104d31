// Compares statements and splits, with and without a balancing line, with a model that's written
// from the rules in README.md and NOTES.md. It tries every choice of payable figures, and has its
// own arithmetic.
import money { Amount, Currency, InvalidWeights, Ratio, Statement, Tender }

// The model counts in parts of a unit or coin, and there are few of them so that lines often tie.
type Parts = Int where -15 <= it <= 15
type PartsInStep = Int where 1 <= it <= 6

fn francs() -> Currency { Currency("CHF", "0.01", cash_unit: "0.05") }

fn in_francs(parts: Int, parts_in_step: Int, tender: Tender) -> Amount {
  steps_in_one = if tender is :cash { 20 } else { 100 }
  Amount { value: Ratio(parts, parts_in_step * steps_in_one), currency: francs() }
}

// Every way to pay each line at the multiple of `step` just below or just above it.
fn choices(exact: [Int], step: Int) -> List<List<Int>> {
  var all: List<List<Int>> = [[]]
  for parts in exact {
    var longer = List<List<Int>>()
    for paid in parts - step + 1..parts + step {
      if paid % step == 0 { longer.extend(all.map(choice => choice + [paid])) }
    }

    all = longer
  }

  all
}

fn choices_adding_up(exact: [Int], step: Int, total: Int) -> List<List<Int>> {
  choices(exact, step).filter(choice => choice.sum() == total)
}

fn best_choice(exact: [Int], step: Int, rounding: Round) -> List<Int> {
  adding_up = choices_adding_up(exact, step, rounded_alone(exact.sum(), step, rounding))
  adding_up.min_by(choice => badness(choice, exact)) else panic("some choice adds up")
}

// Rounds each other line by itself, and gives the balancing line the difference. If that leaves it
// a whole step or more from its exact amount, it returns the best of the choices that change the
// fewest other lines.
fn balanced_choice(exact: [Int], step: Int, rounding: Round, balancing: Int) -> List<Int> {
  total = rounded_alone(exact.sum(), step, rounding)
  var asked = exact.map(parts => rounded_alone(parts, step, rounding))
  asked[balancing] += total - asked.sum()
  if (asked[balancing] - exact[balancing]).abs() < step { return asked }

  choices_adding_up(exact, step, total).min_by(choice => {
    var changed = 0
    for at, paid in choice {
      if at != balancing and paid != asked[at] { changed += 1 }
    }

    (changed, badness(choice, exact))
  }) else panic("some choice adds up")
}

// The sum of the remainders, and then what settles a tie.
fn badness(choice: [Int], exact: [Int]) -> (Int, List<Int>) {
  var moved = 0
  for at, paid in choice { moved += (exact[at] - paid).abs() }
  (moved, choice.map(paid => -paid.abs()))
}

fn rounded_alone(parts: Int, step: Int, rounding: Round) -> Int {
  step * (parts.mul_div(1, step, rounding) else panic("that's small"))
}

// No balancing line, and then each of the lines in turn.
fn balancings(line_count: Size) -> List<Int?> {
  var all: List<Int?> = [none]
  for at in 0..line_count { all.push(at) }
  all
}

fn statement_of(
  exact: [Int],
  step: Int,
  rounding: Round,
  tender: Tender,
  balancing: Int?,
) -> Statement {
  results = exact.map(parts => in_francs(parts, step, tender).round(:up))
  match balancing {
    none => Statement.of(results, francs(), rounding, tender)
    some(at) => Statement.balanced(results, francs(), rounding, at, tender)
  }
}

fn split_of(
  amount: Amount,
  weights: [Ratio],
  rounding: Round,
  tender: Tender,
  balancing: Int?,
) -> Statement {
  match balancing {
    none => amount.split(weights, rounding, tender)
    some(at) => amount.split_balanced(weights, rounding, at, tender)
  }
}

fn expect_as_model(
  statement: Statement,
  exact: [Int],
  step: Int,
  rounding: Round,
  tender: Tender,
  balancing: Int?,
) {
  choice = match balancing {
    none => best_choice(exact, step, rounding)
    some(at) => balanced_choice(exact, step, rounding, at)
  }

  total = choice.sum()
  expect statement.total.payable == in_francs(total, step, tender)
  expect statement.total.remainder == in_francs(exact.sum() - total, step, tender)
  expect statement.lines.size == exact.size
  for at, paid in choice {
    expect statement.lines[at].payable == in_francs(paid, step, tender)
    expect statement.lines[at].remainder == in_francs(exact[at] - paid, step, tender)
  }
}

test "a statement is the best of all choices, and has the same total whichever line balances" (
  lines: List<Parts>,
  step: PartsInStep,
  rounding: Round,
  tender: Tender,
) {
  exact = lines.first_items(9).map(parts => Int(parts))
  plain = statement_of(exact, step, rounding, tender, balancing: none)
  for balancing in balancings(exact.size) {
    statement = statement_of(exact, step, rounding, tender, balancing)
    expect_as_model(statement, exact, step, rounding, tender, balancing)
    expect statement.total == plain.total
  }
}

test "every tie among five lines of either sign is settled as the model does" {
  (step, rounding) = (each(2, 3), each(Round.floor, Round.ceiling))
  var exact = List<Int>()
  for _ in 0..5 { exact.push(each(1, 2, -1)) }
  statement = statement_of(exact, step, rounding, :account, balancing: none)
  expect_as_model(statement, exact, step, rounding, :account, balancing: none)
}

type Thirds = Int where 0 <= it <= 4

test "a split is the best of all choices for its exact shares, whichever of them balances" (
  parts: i16,
  step: PartsInStep,
  drawn: List<Thirds>,
  rounding: Round,
  tender: Tender,
) {
  thirds = drawn.first_items(9).map(weight => Int(weight))
  weights = thirds.map(weight => Ratio(weight, 3))
  amount = in_francs(parts, step, tender)
  (shares, share_step) = (thirds.map(weight => weight * parts), step * thirds.sum())
  for balancing in balancings(weights.size) {
    if thirds.sum() == 0 {
      refusal: InvalidWeights = if thirds.is_empty() { :empty } else { :all_zero }
      expect split_of(amount, weights, rounding, tender, balancing) fails InvalidWeights(refusal)
      continue
    }

    split = split_of(amount, weights, rounding, tender, balancing)
    expect_as_model(split, shares, share_step, rounding, tender, balancing)
  }
}

table mirrored(rounding: Round) -> Round {
  :floor   => :ceiling
  :ceiling => :floor
  else     => rounding
}

test "a full refund undoes each line, if it has the same balancing line or neither has one" (
  lines: List<Parts>,
  step: PartsInStep,
  rounding: Round,
  tender: Tender,
) {
  exact = lines.map(parts => Int(parts))
  for balancing in balancings(min(exact.size, 12)) {
    charge = statement_of(exact, step, rounding, tender, balancing)
    refund = statement_of(exact.map(parts => -parts), step, mirrored(rounding), tender, balancing)
    expect (refund.lines + [refund.total]).map(line => (line.payable, line.remainder))
      == (charge.lines + [charge.total]).map(line => (line.payable.neg(), line.remainder.neg()))
  }
}
