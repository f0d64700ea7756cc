// Finds the runs of amounts that can't be made. All that lies between two multiples of the
// denominations' unit is a gap, so that's taken in one piece.
part proofs/gaps

import ./amounts { Amounts, all_are_below, all_between, end_after, series_begins, series_goes_on }
import ./congruence
import ./ranges { Range }
import ./reach { Reach, is_gap }
import ./runs { Runs }
import ./supply { Denomination, Quantity, Value }
import ./units { Reduced, are_multiples, divided, listing_in_units }
import ./walk { Walk }

pub spec fn gaps_in(denominations: [Denomination], amounts: [Int], cap: Int?) -> [Int] {
  amounts.filter(amount => is_gap(denominations, amount, cap))
}

pub fn find_gaps(denominations: [Denomination], amounts: Amounts, cap: Quantity?) -> Runs {
  claim result.numbers() == gaps_in(denominations, amounts.listed(), cap)
  claim terminates

  reduced = Reduced.of(denominations, amounts, cap)
  reach = Reach.of(reduced.divided, reduced.highest)
  unit = reduced.unit
  prove every units: Int {
    if amounts.has(units * unit) { units <= reach.highest }
  }

  var found = Runs.new(), walk = Walk.of(amounts)
  loop {
    invariant walk.amounts == amounts
    invariant found.numbers() == gaps_in(denominations, amounts.below(walk.passed), cap)
    decreases walk.room()

    spec start = walk.passed
    series = walk.next() else break
    Range { first, last } = series.range
    proof series_begins(amounts, start, series)
    if series.step == 1 {
      proof all_between(amounts, first, last + 1)
      prove if first <= last / unit * unit { amounts.has(last / unit * unit) }
      add_gaps(edit found, series.range, proof_only(denominations), reach, unit, cap)
      continue
    }

    // Each amount that isn't a multiple is a run, so far too many are refused at once.
    found.reserve(max(0, series.size() - (last - first) / unit - 1))
    for at in 0..series.size() {
      invariant found.numbers() == gaps_in(denominations, amounts.below(end_after(series, at)), cap)

      amount = first + at * series.step
      proof series_goes_on(amounts, start, series, at)
      proof listing_in_units(denominations, unit, amount, cap)
      prove if amount % unit == 0 { amounts.has(amount / unit * unit) }
      if amount % unit != 0 or not reach.makes(amount / unit, cap) {
        found.add(Range { first: amount, last: amount })
      }
    }
  }

  proof all_are_below(amounts, walk.passed)
  found
}

// `reach` is in units.
fn add_gaps(
  edit found: Runs,
  range: Range,
  denominations: ProofOnly<List<Denomination>>,
  reach: Reach,
  unit: Value,
  cap: Quantity?,
) {
  proved require are_multiples(denominations, unit),
    reach.denominations == divided(denominations, unit)
  proved require range.last / unit * unit < range.first or range.last / unit <= reach.highest
  claim found.numbers()
    == (old found).numbers() + gaps_in(denominations, range_list(range.first, range.last + 1), cap)
  claim terminates

  var start: Int = range.first
  lowest = range.first.ceil_div(unit)
  for units in lowest..range.last / unit + 1 {
    // The gaps below `start` have been added.
    invariant range.first <= start <= range.last + 1 and start <= units * unit
    invariant found.numbers()
      == (old found).numbers() + gaps_in(denominations, range_list(range.first, start), cap)

    // No multiple from there on has been made so far.
    invariant every other in lowest..units {
      other * unit < start or is_gap(reach.denominations, other, cap)
    }

    made = units * unit
    if reach.makes(units, cap) {
      proof all_are_gaps(denominations, unit, cap, range.first, start, made, units)
      proof congruence.divides_exactly(made, units, unit)
      proof listing_in_units(denominations, unit, made, cap)
      prove range_list(range.first, made + 1) == range_list(range.first, made) + [made]
      if start < made { found.add(Range { first: start, last: made - 1 }) }
      start = made + 1
    }
  }

  proof all_are_gaps(
    denominations,
    unit,
    cap,
    range.first,
    start,
    range.last + 1,
    range.last / unit + 1,
  )
  if start <= range.last { found.add(Range { first: start, last: range.last }) }
}
