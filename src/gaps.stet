// Finds the runs of amounts that can't be made. All that lies between two multiples of the
// denominations' unit is a gap, so that's taken in one piece.
import ./amounts { Amounts }
import ./ranges { Range, Runs }
import ./reach { Reach, is_gap }
import ./supply { Denomination, Quantity, Value }
import ./units { Reduced, are_multiples, divided }
import ./walk { Walk }

pub spec fn gaps_in(denominations: [Denomination], amounts: [Int], cap: Int?) -> [Int] {
  amounts.filter(amount => is_gap(denominations, amount, cap))
}

pub fn find_gaps(denominations: [Denomination], amounts: Amounts, cap: Quantity?) -> Runs {
  claim result.numbers() == gaps_in(denominations, amounts.listed(), cap)
  claim terminates

  reduced = Reduced.of(denominations, amounts)
  reach = Reach.of(reduced.denominations, reduced.highest())
  var found = Runs.new(), walk = Walk.of(amounts)
  while walk.next() is some(series) {
    Range { first, last } = series.range
    if series.step == 1 {
      add_gaps(edit found, series.range, reach, reduced.unit, cap)
      continue
    }

    // Each amount that isn't a multiple is a run, so far too many are refused at once.
    found.reserve(max(0, series.size() - (last - first) / reduced.unit - 1))
    for at in 0..series.size() {
      amount = first + at * series.step
      if amount % reduced.unit != 0 or not reach.makes(amount / reduced.unit, cap) {
        found.add(Range { first: amount, last: amount })
      }
    }
  }

  found
}

// `reach` is in units.
fn add_gaps(edit found: Runs, range: Range, reach: Reach, unit: Value, cap: Quantity?) {
  var start: Int = range.first
  for units in range.first.ceil_div(unit)..range.last / unit + 1 {
    if reach.makes(units, cap) {
      made = units * unit
      if start < made { found.add(Range { first: start, last: made - 1 }) }
      start = made + 1
    }
  }

  if start <= range.last { found.add(Range { first: start, last: range.last }) }
}
