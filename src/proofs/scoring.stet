// Lemmas about the gaps that a candidate closes.
part of scoring

proof fn gaps_in_units(denominations: [Denomination], unit: Value, amounts: [Int], cap: Int?) {
  require are_multiples(denominations, unit)
  decreases amounts.size

  spec multiples = multiples_in(amounts, unit)
  claim amounts.count(amount => is_gap(denominations, amount, cap))
    == gaps_in(divided(denominations, unit), multiples, cap).size + amounts.size - multiples.size

  if amounts.last() is some(amount) {
    gaps_in_units(denominations, unit, amounts[..amounts.size - 1], cap)
    listing_in_units(denominations, unit, amount, cap)
  }
}

pub proof fn closes_in_units(
  before: [Denomination],
  candidate: Denomination,
  unit: Value,
  amounts: [Int],
  cap: Int?,
) {
  require are_multiples(before, unit), candidate.value % unit == 0
  decreases amounts.size
  claim gaps_closed(before, candidate, amounts, cap) == gaps_closed(
    divided(before, unit),
    in_units(candidate, unit),
    multiples_in(amounts, unit),
    cap,
  )

  if amounts.last() is some(amount) {
    closes_in_units(before, candidate, unit, amounts[..amounts.size - 1], cap)
    listing_in_units(before + [candidate], unit, amount, cap)
    prove divided(before + [candidate], unit) == divided(before, unit) + [in_units(candidate, unit)]
  }
}

proof fn closes_only_gaps(
  before: [Denomination],
  candidate: Denomination,
  amounts: [Int],
  cap: Int?,
) {
  decreases amounts.size
  claim gaps_closed(before, candidate, amounts, cap)
    == gaps_in(before, amounts, cap).count(gap => not is_gap(before + [candidate], gap, cap))

  if amounts.size > 0 {
    closes_only_gaps(before, candidate, amounts[..amounts.size - 1], cap)
  }
}

// A new denomination opens no gap, so the gaps that it closes are the fall in their number.
pub proof fn opens_no_gap(
  before: [Denomination],
  candidate: Denomination,
  amounts: [Int],
  cap: Int?,
) {
  decreases amounts.size
  claim gaps_closed(before, candidate, amounts, cap)
    == gaps_in(before, amounts, cap).size - gaps_in(before + [candidate], amounts, cap).size

  if amounts.last() is some(amount) {
    opens_no_gap(before, candidate, amounts[..amounts.size - 1], cap)

    // Each old combination is still there, with no piece of the candidate.
    prove listing_from(before, candidate, 0, amount, cap).size
      >= combinations.ways(before, amount, cap)
  }
}
