// Compares statements and splits with a model that's written from the ticket's words. It tries
// every choice of payable figures, and has its own arithmetic.
import money { Amount, Currency, InvalidWeights, Ratio, Statement, Tender }

// The model counts in parts of a unit or coin, and there are few of them so that lines often tie.
type Parts = Int where -15 <= it <= 15
type PartsInStep = Int where 1 <= it <= 6

fn francs() -> Currency { Currency("CHF", "0.01", cash_unit: "0.05") }

fn in_francs(parts: Int, parts_in_step: Int, tender: Tender) -> Amount {
  steps_in_one = if tender is :cash { 20 } else { 100 }
  Amount { value: Ratio(parts, parts_in_step * steps_in_one), currency: francs() }
}

// Every way to pay each line at the multiple of `step` just below or just above it.
fn choices(exact: [Int], step: Int) -> List<List<Int>> {
  var all: List<List<Int>> = [[]]
  for parts in exact {
    var longer = List<List<Int>>()
    for paid in parts - step + 1..parts + step {
      if paid % step == 0 { longer.extend(all.map(choice => choice + [paid])) }
    }

    all = longer
  }

  all
}

fn best_choice(exact: [Int], step: Int, total: Int) -> List<Int> {
  adding_up = choices(exact, step).filter(choice => choice.sum() == total)
  adding_up.min_by(choice => badness(choice, exact)) else panic("some choice adds up")
}

// The sum of the remainders, and then what settles a tie.
fn badness(choice: [Int], exact: [Int]) -> (Int, List<Int>) {
  var moved = 0
  for at, paid in choice { moved += (exact[at] - paid).abs() }
  (moved, choice.map(paid => -paid.abs()))
}

fn rounded_alone(parts: Int, step: Int, rounding: Round) -> Int {
  step * (parts.mul_div(1, step, rounding) else panic("that's small"))
}

fn statement_of(exact: [Int], step: Int, rounding: Round, tender: Tender) -> Statement {
  results = exact.map(parts => in_francs(parts, step, tender).round(:up))
  Statement.of(results, francs(), rounding, tender)
}

fn expect_best(statement: Statement, exact: [Int], step: Int, rounding: Round, tender: Tender) {
  best = best_choice(exact, step, rounded_alone(exact.sum(), step, rounding))
  expect_choice(statement, best, exact, step, tender)
}

fn expect_choice(statement: Statement, choice: [Int], exact: [Int], step: Int, tender: Tender) {
  total = choice.sum()
  expect statement.total.payable == in_francs(total, step, tender)
  expect statement.total.remainder == in_francs(exact.sum() - total, step, tender)
  expect statement.lines.size == exact.size
  for at, paid in choice {
    expect statement.lines[at].payable == in_francs(paid, step, tender)
    expect statement.lines[at].remainder == in_francs(exact[at] - paid, step, tender)
  }
}

test "a statement is the best of all choices" (
  lines: List<Parts>,
  step: PartsInStep,
  rounding: Round,
  tender: Tender,
) {
  exact = lines.first_items(9).map(parts => Int(parts))
  expect_best(statement_of(exact, step, rounding, tender), exact, step, rounding, tender)
}

test "every tie among five lines of either sign is settled as the model does" {
  (step, rounding) = (each(2, 3), each(Round.floor, Round.ceiling))
  var exact = List<Int>()
  for _ in 0..5 { exact.push(each(1, 2, -1)) }
  expect_best(statement_of(exact, step, rounding, :account), exact, step, rounding, :account)
}

type Thirds = Int where 0 <= it <= 4

test "a split is the best of all choices for its exact shares" (
  parts: i16,
  step: PartsInStep,
  drawn: List<Thirds>,
  rounding: Round,
  tender: Tender,
) {
  thirds = drawn.first_items(9).map(weight => Int(weight))
  weights = thirds.map(weight => Ratio(weight, 3))
  amount = in_francs(parts, step, tender)
  if thirds.sum() == 0 {
    refusal: InvalidWeights = if thirds.is_empty() { :empty } else { :all_zero }
    expect amount.split(weights, rounding, tender) fails refusal
    return
  }

  shares = thirds.map(weight => weight * parts)
  expect_best(
    amount.split(weights, rounding, tender),
    shares,
    step * thirds.sum(),
    rounding,
    tender,
  )
}

table mirrored(rounding: Round) -> Round {
  :floor   => :ceiling
  :ceiling => :floor
  else     => rounding
}

test "a full refund undoes each line" (
  lines: List<Parts>,
  step: PartsInStep,
  rounding: Round,
  tender: Tender,
) {
  charge = statement_of(lines.map(parts => Int(parts)), step, rounding, tender)
  refund = statement_of(lines.map(parts => -Int(parts)), step, mirrored(rounding), tender)
  expect_undoes(refund, charge)
}

fn expect_undoes(refund: Statement, charge: Statement) {
  expect (refund.lines + [refund.total]).map(line => (line.payable, line.remainder))
    == (charge.lines + [charge.total]).map(line => (line.payable.neg(), line.remainder.neg()))
}

// Rounds each other line by itself, and gives the balancing line the difference. If that breaks
// rule 3 in NOTES.md, it returns the best of the choices that change the fewest other lines.
fn balanced_choice(exact: [Int], step: Int, rounding: Round, balancing: Int) -> List<Int> {
  total = rounded_alone(exact.sum(), step, rounding)
  var asked = exact.map(parts => rounded_alone(parts, step, rounding))
  asked[balancing] += total - asked.sum()
  if (asked[balancing] - exact[balancing]).abs() < step { return asked }

  adding_up = choices(exact, step).filter(choice => choice.sum() == total)
  adding_up.min_by(choice => {
    var changed = 0
    for at, paid in choice {
      if at != balancing and paid != asked[at] { changed += 1 }
    }

    (changed, badness(choice, exact))
  }) else panic("some choice adds up")
}

fn balanced_of(
  exact: [Int],
  step: Int,
  rounding: Round,
  balancing: Int,
  tender: Tender,
) -> Statement {
  results = exact.map(parts => in_francs(parts, step, tender).round(:up))
  Statement.balanced(results, francs(), rounding, balancing, tender)
}

test "whichever line balances, a statement agrees with the model and keeps its total" (
  lines: List<Parts>,
  step: PartsInStep,
  rounding: Round,
  tender: Tender,
) {
  exact = lines.first_items(7).map(parts => Int(parts))
  for balancing in 0..exact.size {
    statement = balanced_of(exact, step, rounding, balancing, tender)
    expect_choice(statement, balanced_choice(exact, step, rounding, balancing), exact, step, tender)
    expect statement.total == statement_of(exact, step, rounding, tender).total
  }
}

test "whichever share balances, a split agrees with the model" (
  parts: i16,
  step: PartsInStep,
  drawn: List<Thirds>,
  rounding: Round,
  tender: Tender,
) {
  thirds = drawn.first_items(7).map(weight => Int(weight))
  weights = thirds.map(weight => Ratio(weight, 3))
  amount = in_francs(parts, step, tender)
  (shares, share_step) = (thirds.map(weight => weight * parts), step * thirds.sum())
  for balancing in 0..weights.size {
    if thirds.sum() == 0 {
      expect amount.split_balanced(
        weights, rounding, balancing, tender,
      ) fails InvalidWeights.all_zero
      continue
    }

    split = amount.split_balanced(weights, rounding, balancing, tender)
    choice = balanced_choice(shares, share_step, rounding, balancing)
    expect_choice(split, choice, shares, share_step, tender)
  }
}

test "a full refund with the same balancing line undoes each line" (
  lines: List<Parts>,
  step: PartsInStep,
  rounding: Round,
  tender: Tender,
) {
  exact = lines.first_items(12).map(parts => Int(parts))
  for balancing in 0..exact.size {
    charge = balanced_of(exact, step, rounding, balancing, tender)
    refund = balanced_of(exact.map(parts => -parts), step, mirrored(rounding), balancing, tender)
    expect_undoes(refund, charge)
  }
}
