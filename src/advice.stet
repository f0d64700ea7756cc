// Picks the new denomination that closes the most gaps.
import ./amounts { Amounts }
import ./combinations { listing_from }
import ./reach { Reach, is_gap }
import ./supply { Denomination, Quantity, Supply }

// The number of amounts that can't be made now, and can be made once the candidate is added.
pub spec fn gaps_closed(
  denominations: [Denomination],
  candidate: Denomination,
  amounts: [Int],
  cap: Int?,
) -> Int {
  amounts.count(amount => {
    is_gap(denominations, amount, cap) and not is_gap(denominations + [candidate], amount, cap)
  })
}

pub data Advice {
  gaps: Int,          // how many there are now
  closed: List<Int>,  // how many each candidate closes
  best: Size?,        // the position of the one to add
}

pub data NotNew { value: Int }

pub fn advise(supply: Supply, candidates: Supply, amounts: Amounts, cap: Quantity?) -> Advice {
  spec asked = amounts.listed()
  spec options = candidates.denominations
  spec values = supply.denominations.map(denomination => denomination.value)
  claim fails == options.any(option => values.has(option.value))
  claim if fails NotNew { value } {
    values.has(value) and options.any(option => option.value == value)
  }

  claim if succeeds {
    result.gaps == asked.count(amount => is_gap(supply.denominations, amount, cap))
  }

  claim if succeeds {
    result.closed.size == options.size and every at, option in options {
      result.closed[at] == gaps_closed(supply.denominations, option, asked, cap)
    }
  }

  // No other candidate closes more gaps, and none that comes earlier closes as many.
  claim if succeeds and result.best is some(best) {
    best < options.size and every at, option in options {
      gaps_closed(supply.denominations, option, asked, cap) + Int(at < best)
        <= gaps_closed(supply.denominations, options[best], asked, cap)
    }
  }

  // Something is recommended if any candidate would help, and never one that wouldn't.
  claim if succeeds {
    (result.best is none)
      == every option in options { gaps_closed(supply.denominations, option, asked, cap) == 0 }
  }

  claim terminates

  for candidate in candidates.denominations {
    if supply.has_value(candidate.value) { fail NotNew { value: candidate.value } }
  }

  reach = Reach.of(supply.denominations, amounts.highest())
  gaps = reach.gaps(amounts, cap)
  var closed = List<Int>()
  for at, candidate in candidates.denominations {
    invariant closed.size == at and every done, count in closed {
      count >= 0 and count == gaps_closed(supply.denominations, options[done], asked, cap)
    }

    proof closes_only_gaps(supply.denominations, candidate, asked, cap)
    closed.push((copy reach).adding(candidate).count_made(gaps, cap))
  }

  best = first_highest(closed)
  Advice { gaps: gaps.size, closed, best }
}

// Returns the position of the first of the highest scores, unless they're all 0.
fn first_highest(scores: [Int]) -> Size? {
  claim if result is some(best) {
    best < scores.size
      and scores[best] > 0
      and every at, score in scores { score + Int(at < best) <= scores[best] }
  } else {
    every score in scores { score <= 0 }
  }

  best = try scores.find_max_by(score => score)
  if scores[best] > 0 { best } else { none }
}

proof fn closes_only_gaps(
  before: [Denomination],
  candidate: Denomination,
  amounts: [Int],
  cap: Int?,
) {
  decreases amounts.size
  claim gaps_closed(before, candidate, amounts, cap)
    == amounts
      .filter(amount => is_gap(before, amount, cap))
      .count(amount => not is_gap(before + [candidate], amount, cap))

  if amounts.size > 0 {
    closes_only_gaps(before, candidate, amounts[..amounts.size - 1], cap)
  }
}

// A new denomination opens no gap, so the gaps that it closes are the fall in their number.
pub proof fn opens_no_gap(
  before: [Denomination],
  candidate: Denomination,
  amounts: [Int],
  cap: Int?,
) {
  spec after = before + [candidate]

  decreases amounts.size

  claim amounts.count(amount => is_gap(before, amount, cap) and not is_gap(after, amount, cap))
    == amounts.count(amount => is_gap(before, amount, cap))
      - amounts.count(amount => is_gap(after, amount, cap))

  if amounts.last() is some(amount) {
    opens_no_gap(before, candidate, amounts[..amounts.size - 1], cap)

    // Each old combination is still there, with no piece of the candidate.
    prove listing_from(before, candidate, 0, amount, cap).size
      >= combinations.ways(before, amount, cap)
  }
}
