// Finds the amounts that can't be made.
part proofs/gaps

import ./amounts { Amounts, all_are_below, all_between, end_after, series_begins, series_goes_on }
import ./congruence
import ./ranges { Range }
import ./reach { Reach, is_gap }
import ./runs { Runs }
import ./series { Series }
import ./supply { Denomination, Quantity }
import ./units { Reduced, listing_in_units }
import ./walk { Walk }

pub spec fn gaps_in(denominations: [Denomination], amounts: [Int], cap: Int?) -> [Int] {
  amounts.filter(amount => is_gap(denominations, amount, cap))
}

// A question, with a table of which multiples of its unit can be made.
pub type Coverage { pub readonly question: Reduced, pub readonly reach: Reach }
  claim @reach.denominations == @question.divided and @reach.highest == @question.highest

pub fn Coverage.of(take question: Reduced) -> Coverage {
  claim identical(result.question, old question)
  claim terminates

  reach = Reach.of(question.divided, question.highest)
  Coverage { question, reach }
}

spec fn Coverage.gaps_in(self, amounts: [Int]) -> [Int] {
  gaps_in(@question.denominations, amounts, @question.cap)
}

fn Coverage.makes(self, amount: Size) -> Bool {
  proved require @question.amounts.has(amount)
  claim result == not is_gap(@question.denominations, amount, @question.cap)

  @question.to_units(amount) is some(units) and @reach.makes(units, @question.cap)
}

// Returns the gaps as `gaps` prints them. They include all that lies between the multiples of the
// unit, so there may be far too many to list one by one, as Reach.gaps does for `suggest`.
pub fn find_gaps(denominations: [Denomination], amounts: Amounts, cap: Quantity?) -> Runs {
  claim result.numbers() == gaps_in(denominations, amounts.listed(), cap)
  claim terminates

  coverage = Coverage.of(Reduced.of(denominations, amounts, cap))
  var found = Runs.new(), walk = Walk.of(amounts)
  loop {
    invariant walk.amounts == amounts
    invariant found.numbers() == gaps_in(denominations, amounts.below(walk.passed), cap)
    decreases walk.room()

    spec start = walk.passed
    series = walk.next() else break
    proof series_begins(amounts, start, series)
    if series.step == 1 {
      proof all_between(amounts, series.range.first, series.range.last + 1)
      add_gaps_in_range(edit found, series.range, coverage)
    } else {
      add_gaps_in_steps(edit found, series, coverage)
    }
  }

  proof all_are_below(amounts, walk.passed)
  found
}

// Adds the gaps in a series of amounts that aren't neighbors, by trying each amount.
fn add_gaps_in_steps(edit found: Runs, series: Series, coverage: Coverage) {
  spec amounts = coverage.question.amounts
  proved require amounts.go_on_as(series.range.first, series)
  proved require found.numbers() == coverage.gaps_in(amounts.below(series.range.first))
  claim found.numbers() == coverage.gaps_in(amounts.below(series.range.last + 1))
  claim terminates

  // Each amount that isn't a multiple is a run, so far too many are refused at once.
  Range { first, last } = series.range
  found.reserve(max(0, series.size() - (last - first) / coverage.question.unit - 1))

  proof series_begins(amounts, first, series)
  for at in 0..series.size() {
    invariant found.numbers() == coverage.gaps_in(amounts.below(end_after(series, at)))

    amount = first + at * series.step
    proof series_goes_on(amounts, first, series, at)
    if not coverage.makes(amount) { found.add(Range { first: amount, last: amount }) }
  }
}

// Adds the gaps in an unbroken range of amounts. It tries only the multiples of the unit, and takes
// all that lies between two that can be made in one piece.
fn add_gaps_in_range(edit found: Runs, range: Range, coverage: Coverage) {
  spec question = coverage.question
  proved require every amount in range.first..range.last + 1 { question.amounts.has(amount) }
  claim found.numbers()
    == (old found).numbers() + coverage.gaps_in(range_list(range.first, range.last + 1))
  claim terminates

  unit = coverage.question.unit
  var start: Int = range.first
  lowest = range.first.ceil_div(unit)
  end = range.last / unit + 1
  for units in lowest..end {
    // The gaps below `start` have been added.
    invariant range.first <= start <= range.last + 1 and start <= units * unit
    invariant found.numbers()
      == (old found).numbers() + coverage.gaps_in(range_list(range.first, start))

    // No multiple from there on has been made so far.
    invariant every other in lowest..units {
      other * unit < start or is_gap(question.divided, other, question.cap)
    }

    made = units * unit
    prove question.amounts.has(units * unit)
    if coverage.reach.makes(units, coverage.question.cap) {
      proof all_are_gaps(question, range.first, start, made, units)
      proof congruence.divides_exactly(made, units, unit)
      proof listing_in_units(question.denominations, unit, made, question.cap)
      prove range_list(range.first, made + 1) == range_list(range.first, made) + [made]
      if start < made { found.add(Range { first: start, last: made - 1 }) }
      start = made + 1
    }
  }

  proof all_are_gaps(question, range.first, start, range.last + 1, end)
  if start <= range.last { found.add(Range { first: start, last: range.last }) }
}
