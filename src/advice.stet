// Picks the new denomination that closes the most gaps.
import ./amounts { Amounts }
import ./gaps { Coverage }
import ./reach { is_gap }
import ./scoring { Score, Scorer, gaps_closed }
import ./strays { StrayKey, has_stray_key, key_amounts, refuse_strays }
import ./supply { Denomination, Quantity, Supply, share_a_value }
import ./units { Reduced }

// A candidate is left out if one of the denominations has its value.
pub type Outcome = scored(Score) | left_out(listed: Denomination)

// One that's left out closes nothing.
pub fn Outcome.score(self) -> Score {
  if self is :scored(score) { score } else { Score { gaps: 0, keys: 0 } }
}

pub data Advice {
  gaps: Int,                // how many there are now
  outcomes: List<Outcome>,  // one for each candidate
  best: Size?,              // the position of the one to add
}

pub fn advise(
  supply: Supply,
  candidates: Supply,
  amounts: Amounts,
  key: Amounts?,
  cap: Quantity?,
) -> Advice {
  spec have = supply.denominations
  spec options = candidates.denominations
  spec asked = amounts.listed()
  spec keys = key_amounts(key)
  claim fails == has_stray_key(key, amounts)
  claim if fails StrayKey { amount } {
    keys.has(amount)
      and not asked.has(amount)
      and every other in keys { other >= amount or asked.has(other) }
  }

  claim if succeeds {
    result.gaps == asked.count(amount => is_gap(have, amount, cap))
  }

  claim if succeeds {
    result.outcomes.size == options.size and every at, option in options {
      match result.outcomes[at] {
        :left_out(listed) => have.first_where(other => other.value == option.value) == listed
        :scored(score) => not share_a_value(have, [option])
          and score.gaps == gaps_closed(have, option, asked, cap)
          and score.keys == gaps_closed(have, option, keys, cap)
      }
    }
  }

  // The one that's recommended is new. No other that's new closes more gaps, whatever the key
  // amounts are.
  claim if succeeds and result.best is some(best) {
    best < options.size and not share_a_value(have, [options[best]]) and every option in options {
      share_a_value(have, [option])
        or gaps_closed(have, option, asked, cap) <= gaps_closed(have, options[best], asked, cap)
    }
  }

  // Of those that close as many gaps, none closes more key amounts, and no earlier one as many.
  claim if succeeds and result.best is some(best) {
    best < options.size and every at, outcome in result.outcomes {
      if outcome.score().gaps == result.outcomes[best].score().gaps {
        outcome.score().keys + Int(at < best) <= result.outcomes[best].score().keys
      }
    }
  }

  // Something is recommended if any new candidate would help, and never one that wouldn't.
  claim if succeeds {
    (result.best is none) == every option in options {
      share_a_value(have, [option]) or gaps_closed(have, option, asked, cap) == 0
    }
  }

  claim terminates

  // The table comes before the check of the key amounts, which may go through every amount. That
  // way a question that's far too large is refused at once, and not after a long search.
  coverage = Coverage.of(Reduced.of(supply.denominations, amounts, cap, candidates.denominations))
  if key is some(given) { refuse_strays(given, amounts) }

  scorer = Scorer.of(coverage, key)
  outcomes = candidates.denominations.map(candidate => {
    if supply.with_value(candidate.value) is some(listed) {
      Outcome.left_out(listed)
    } else {
      Outcome.scored(scorer.score(candidate))
    }
  })

  best = first_highest(outcomes)
  Advice { gaps: scorer.gap_count(), outcomes, best }
}

// Returns the position of the first of the highest scores, unless none closes a gap. Key amounts
// only break a tie, since SPEC.md says that no candidate closes more gaps than the recommended one.
fn first_highest(outcomes: [Outcome]) -> Size? {
  spec scores = outcomes.map(outcome => outcome.score())
  claim if result is some(best) {
    best < scores.size and scores[best].gaps > 0 and every at, score in scores {
      (score.gaps, score.keys + Int(at < best)) <= (scores[best].gaps, scores[best].keys)
    }
  } else {
    every score in scores { score.gaps <= 0 }
  }

  best = try outcomes.find_max_by(outcome => (outcome.score().gaps, outcome.score().keys))
  if outcomes[best].score().gaps > 0 { best } else { none }
}
