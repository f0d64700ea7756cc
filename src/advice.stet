// Picks the new denomination that closes the most gaps.
import ./amounts { Amounts }
import ./gaps { Coverage }
import ./reach { is_gap }
import ./scoring { Score, Scorer, gaps_closed }
import ./strays { StrayKey, has_stray_key, key_amounts, refuse_strays }
import ./supply { Quantity, Supply }
import ./units { Reduced }

pub data Advice {
  gaps: Int,            // how many there are now
  closed: List<Score>,  // what each candidate closes
  best: Size?,          // the position of the one to add
}

pub data NotNew { value: Int }

pub fn advise(
  supply: Supply,
  candidates: Supply,
  amounts: Amounts,
  key: Amounts?,
  cap: Quantity?,
) -> Advice {
  spec asked = amounts.listed()
  spec keys = key_amounts(key)
  spec options = candidates.denominations
  spec values = supply.denominations.map(denomination => denomination.value)
  claim fails == (options.any(option => values.has(option.value)) or has_stray_key(key, amounts))
  claim if fails NotNew { value } {
    values.has(value) and options.any(option => option.value == value)
  }

  claim if fails StrayKey { amount } {
    keys.has(amount)
      and not asked.has(amount)
      and every other in keys { other >= amount or asked.has(other) }
  }

  claim if succeeds {
    result.gaps == asked.count(amount => is_gap(supply.denominations, amount, cap))
  }

  claim if succeeds {
    result.closed.size == options.size and every at, option in options {
      result.closed[at].gaps == gaps_closed(supply.denominations, option, asked, cap)
        and result.closed[at].keys == gaps_closed(supply.denominations, option, keys, cap)
    }
  }

  // No other candidate closes more gaps, whatever the key amounts are.
  claim if succeeds and result.best is some(best) {
    best < options.size and every option in options {
      gaps_closed(supply.denominations, option, asked, cap)
        <= gaps_closed(supply.denominations, options[best], asked, cap)
    }
  }

  // Of those that close as many gaps, none closes more key amounts, and no earlier one as many.
  claim if succeeds and result.best is some(best) {
    best < options.size and every at, score in result.closed {
      if score.gaps == result.closed[best].gaps {
        score.keys + Int(at < best) <= result.closed[best].keys
      }
    }
  }

  // Something is recommended if any candidate would help, and never one that wouldn't.
  claim if succeeds {
    (result.best is none)
      == every option in options { gaps_closed(supply.denominations, option, asked, cap) == 0 }
  }

  claim terminates

  for candidate in candidates.denominations {
    if supply.has_value(candidate.value) { fail NotNew { value: candidate.value } }
  }

  // The table comes before the check of the key amounts, which may go through every amount. That
  // way a question that's far too large is refused at once, and not after a long search.
  coverage = Coverage.of(Reduced.of(supply.denominations, amounts, cap, candidates.denominations))
  if key is some(given) { refuse_strays(given, amounts) }

  scorer = Scorer.of(coverage, key)
  closed = candidates.denominations.map(candidate => scorer.score(candidate))
  best = first_highest(closed)
  Advice { gaps: scorer.gap_count(), closed, best }
}

// Returns the position of the first of the highest scores, unless none closes a gap. Key amounts
// only break a tie, since SPEC.md says that no candidate closes more gaps than the recommended one.
fn first_highest(scores: [Score]) -> Size? {
  claim if result is some(best) {
    best < scores.size and scores[best].gaps > 0 and every at, score in scores {
      (score.gaps, score.keys + Int(at < best)) <= (scores[best].gaps, scores[best].keys)
    }
  } else {
    every score in scores { score.gaps <= 0 }
  }

  best = try scores.find_max_by(score => (score.gaps, score.keys))
  if scores[best].gaps > 0 { best } else { none }
}
