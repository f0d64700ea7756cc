// Picks the new denomination that closes the most gaps.
part proofs/advice

import ./amounts { Amounts }
import ./combinations { listing_from }
import ./gaps { gaps_in }
import ./reach { Reach, is_gap }
import ./strays { StrayKey, has_stray_key, key_amounts, refuse_strays }
import ./supply { Denomination, Quantity, Supply, Value }
import ./units {
  Reduced, are_multiples, divided, in_units, listed, listed_in_units, listing_in_units,
  multiples_in,
}
import ./walk { size_of }

// The number of amounts that can't be made now, and can be made once the candidate is added.
pub spec fn gaps_closed(
  denominations: [Denomination],
  candidate: Denomination,
  amounts: [Int],
  cap: Int?,
) -> Int {
  amounts.count(amount => {
    is_gap(denominations, amount, cap) and not is_gap(denominations + [candidate], amount, cap)
  })
}

// How many gaps a candidate closes, and how many of those are key amounts.
pub data Score { gaps: Int, keys: Int }

pub data Advice {
  gaps: Int,            // how many there are now
  closed: List<Score>,  // what each candidate closes
  best: Size?,          // the position of the one to add
}

pub data NotNew { value: Int }

pub fn advise(
  supply: Supply,
  candidates: Supply,
  amounts: Amounts,
  key: Amounts?,
  cap: Quantity?,
) -> Advice {
  spec asked = amounts.listed()
  spec keys = key_amounts(key)
  spec options = candidates.denominations
  spec values = supply.denominations.map(denomination => denomination.value)
  claim fails == (options.any(option => values.has(option.value)) or has_stray_key(key, amounts))
  claim if fails NotNew { value } {
    values.has(value) and options.any(option => option.value == value)
  }

  claim if fails StrayKey { amount } {
    keys.has(amount)
      and not asked.has(amount)
      and every other in keys { other >= amount or asked.has(other) }
  }

  claim if succeeds {
    result.gaps == asked.count(amount => is_gap(supply.denominations, amount, cap))
  }

  claim if succeeds {
    result.closed.size == options.size and every at, option in options {
      result.closed[at].gaps == gaps_closed(supply.denominations, option, asked, cap)
        and result.closed[at].keys == gaps_closed(supply.denominations, option, keys, cap)
    }
  }

  // No other candidate closes more gaps, whatever the key amounts are.
  claim if succeeds and result.best is some(best) {
    best < options.size and every option in options {
      gaps_closed(supply.denominations, option, asked, cap)
        <= gaps_closed(supply.denominations, options[best], asked, cap)
    }
  }

  // Of those that close as many gaps, none closes more key amounts, and no earlier one as many.
  claim if succeeds and result.best is some(best) {
    best < options.size and every at, score in result.closed {
      if score.gaps == result.closed[best].gaps {
        score.keys + Int(at < best) <= result.closed[best].keys
      }
    }
  }

  // Something is recommended if any candidate would help, and never one that wouldn't.
  claim if succeeds {
    (result.best is none)
      == every option in options { gaps_closed(supply.denominations, option, asked, cap) == 0 }
  }

  claim terminates

  for candidate in candidates.denominations {
    if supply.has_value(candidate.value) { fail NotNew { value: candidate.value } }
  }

  // The table, the gaps and the candidates are all in units.
  reduced = Reduced.of(supply.denominations, amounts, cap, candidates.denominations)
  unit = reduced.unit
  reach = Reach.of(reduced.divided, reduced.highest)
  if key is some(given) { refuse_strays(given, amounts) }

  reduced_key = key?.in_units(unit)
  proof listed_in_units(amounts, unit, reduced.multiples)
  proof if key is some(given) { listed_in_units(given, unit, reduced_key) }
  prove listed(reduced_key) == multiples_in(keys, unit)
  gaps = gaps_among(reach, reduced.multiples, cap)
  key_gaps = gaps_among(reach, reduced_key, cap)
  mean_gap = mean(gaps)
  var closed = List<Score>()
  for at, candidate in candidates.denominations {
    invariant closed.size == at and every done, score in closed {
      score.gaps >= 0
        and score.gaps == gaps_closed(supply.denominations, options[done], asked, cap)
        and score.keys == gaps_closed(supply.denominations, options[done], keys, cap)
    }

    proof closes_in_units(supply.denominations, candidate, unit, asked, cap)
    proof closes_in_units(supply.denominations, candidate, unit, keys, cap)
    proof closes_only_gaps(
      reach.denominations,
      in_units(candidate, unit),
      listed(reduced.multiples),
      cap,
    )
    proof closes_only_gaps(reach.denominations, in_units(candidate, unit), listed(reduced_key), cap)
    closed.push(score_of(in_units(candidate, unit), reach, gaps, key_gaps, mean_gap, cap))
  }

  proof gaps_in_units(supply.denominations, unit, asked, cap)

  // Every amount that isn't a multiple is a gap too, which no candidate closes.
  between = if unit == 1 { 0 } else { size_of(amounts) - (reduced.multiples.map(size_of) else 0) }
  best = first_highest(closed)
  Advice { gaps: gaps.size + between, closed, best }
}

fn gaps_among(reach: Reach, amounts: Amounts?, cap: Quantity?) -> List<Size> {
  proved require if amounts is some(given) { given.highest() <= reach.highest }
  claim result == gaps_in(reach.denominations, listed(amounts), cap)
  claim every gap in result { gap <= reach.highest }
  claim terminates

  if amounts is some(given) { reach.gaps(given, cap) } else { [] }
}

fn score_of(
  candidate: Denomination,
  reach: Reach,
  gaps: [Size],
  key_gaps: [Size],
  mean_gap: Size,
  cap: Quantity?,
) -> Score {
  proved require every gap in gaps { gap <= reach.highest },
    every gap in key_gaps { gap <= reach.highest }
  claim result.gaps == gaps.count(gap => not is_gap(reach.denominations + [candidate], gap, cap))
  claim result.keys
    == key_gaps.count(gap => not is_gap(reach.denominations + [candidate], gap, cap))
  claim terminates

  if reach.is_quicker_to_try(candidate, gaps.size, mean_gap, cap) {
    return Score {
      gaps: reach.count_made_with(candidate, gaps, cap),
      keys: reach.count_made_with(candidate, key_gaps, cap),
    }
  }

  after = (copy reach).adding(candidate)
  Score { gaps: after.count_made(gaps, cap), keys: after.count_made(key_gaps, cap) }
}

fn mean(amounts: [Size]) -> Size {
  if amounts.is_empty() { 0 } else { Size(amounts.sum(amount => i128(amount)) / amounts.size) }
}

// Returns the position of the first of the highest scores, unless none closes a gap. Key amounts
// only break a tie, since SPEC.md says that no candidate closes more gaps than the recommended one.
fn first_highest(scores: [Score]) -> Size? {
  claim if result is some(best) {
    best < scores.size and scores[best].gaps > 0 and every at, score in scores {
      (score.gaps, score.keys + Int(at < best)) <= (scores[best].gaps, scores[best].keys)
    }
  } else {
    every score in scores { score.gaps <= 0 }
  }

  best = try scores.find_max_by(score => (score.gaps, score.keys))
  if scores[best].gaps > 0 { best } else { none }
}

proof fn closes_only_gaps(
  before: [Denomination],
  candidate: Denomination,
  amounts: [Int],
  cap: Int?,
) {
  decreases amounts.size
  claim gaps_closed(before, candidate, amounts, cap)
    == gaps_in(before, amounts, cap).count(gap => not is_gap(before + [candidate], gap, cap))

  if amounts.size > 0 {
    closes_only_gaps(before, candidate, amounts[..amounts.size - 1], cap)
  }
}

// A new denomination opens no gap, so the gaps that it closes are the fall in their number.
pub proof fn opens_no_gap(
  before: [Denomination],
  candidate: Denomination,
  amounts: [Int],
  cap: Int?,
) {
  decreases amounts.size
  claim gaps_closed(before, candidate, amounts, cap)
    == gaps_in(before, amounts, cap).size - gaps_in(before + [candidate], amounts, cap).size

  if amounts.last() is some(amount) {
    opens_no_gap(before, candidate, amounts[..amounts.size - 1], cap)

    // Each old combination is still there, with no piece of the candidate.
    prove listing_from(before, candidate, 0, amount, cap).size
      >= combinations.ways(before, amount, cap)
  }
}
