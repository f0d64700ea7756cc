// Counts the gaps that a new denomination would close.
part proofs/scoring

import ./amounts { Amounts }
import ./combinations { listing_from }
import ./gaps { Coverage, gaps_in }
import ./reach { Reach, is_gap }
import ./strays { key_amounts }
import ./supply { Denomination, Quantity, Value }
import ./units {
  Reduced, are_multiples, divided, in_units, listed, listed_in_units, listing_in_units,
  multiples_in,
}
import ./walk { size_of }

// The number of amounts that can't be made now, and can be made once the candidate is added.
pub spec fn gaps_closed(
  denominations: [Denomination],
  candidate: Denomination,
  amounts: [Int],
  cap: Int?,
) -> Int {
  amounts.count(amount => {
    is_gap(denominations, amount, cap) and not is_gap(denominations + [candidate], amount, cap)
  })
}

// How many gaps a candidate closes, and how many of those are key amounts.
pub data Score { gaps: Int, keys: Int }

// Holds the gaps that a candidate might close. They're in units, as the table is, so an amount that
// isn't a multiple is left out. No candidate closes one of those.
pub type Scorer {
  pub readonly coverage: Coverage,
  pub readonly key: ProofOnly<Amounts?>,
  gaps: List<Size>,
  key_gaps: List<Size>,
  mean_gap: Size,
}
  claim @gaps == multiples_not_made(@coverage.question, @coverage.question.amounts.listed())
  claim @key_gaps == multiples_not_made(@coverage.question, key_amounts(@key))
  claim every gap in @gaps { gap <= @coverage.reach.highest }
  claim every gap in @key_gaps { gap <= @coverage.reach.highest }

spec fn multiples_not_made(question: Reduced, amounts: [Int]) -> [Int] {
  gaps_in(question.divided, multiples_in(amounts, question.unit), question.cap)
}

pub fn Scorer.of(take coverage: Coverage, key: Amounts?) -> Scorer {
  proved require if key is some(given) {
    every amount: Int {
      not given.has(amount) or coverage.question.amounts.has(amount)
    }
  }

  claim identical(result.coverage, old coverage) and result.key == key
  claim terminates

  Coverage { question, reach } = coverage
  key_multiples = key?.in_units(question.unit)

  // In units, each list is just its multiples, divided.
  proof listed_in_units(question.amounts, question.unit, question.multiples)
  proof if key is some(given) { listed_in_units(given, question.unit, key_multiples) }
  gaps = gaps_among(reach, question.multiples, question.cap)
  key_gaps = gaps_among(reach, key_multiples, question.cap)
  mean_gap = mean(gaps)
  Scorer { coverage, key: proof_only(key), gaps, key_gaps, mean_gap }
}

fn gaps_among(reach: Reach, amounts: Amounts?, cap: Quantity?) -> List<Size> {
  proved require if amounts is some(given) { given.highest() <= reach.highest }
  claim result == gaps_in(reach.denominations, listed(amounts), cap)
  claim every gap in result { gap <= reach.highest }
  claim terminates

  if amounts is some(given) { reach.gaps(given, cap) } else { [] }
}

fn mean(amounts: [Size]) -> Size {
  if amounts.is_empty() { 0 } else { Size(amounts.sum(amount => i128(amount)) / amounts.size) }
}

// Counts the gaps that there are now, including the amounts that aren't multiples of the unit.
pub fn Scorer.gap_count(self) -> Int {
  spec have = @coverage.question.denominations
  spec asked = @coverage.question.amounts.listed()
  claim result == asked.count(amount => is_gap(have, amount, @coverage.question.cap))
  claim terminates

  question = @coverage.question
  proof gaps_in_units(have, question.unit, asked, question.cap)
  proof listed_in_units(question.amounts, question.unit, question.multiples)

  // Every amount is a multiple of 1, so this only saves going through them all twice.
  if question.unit == 1 { return @gaps.size }

  between = size_of(question.amounts) - (question.multiples.map(size_of) else 0)
  @gaps.size + between
}

pub fn Scorer.score(self, candidate: Denomination) -> Score {
  spec have = @coverage.question.denominations
  spec asked = @coverage.question.amounts.listed()
  spec keys = key_amounts(@key)
  proved require candidate.value % @coverage.question.unit == 0
  claim result.gaps == gaps_closed(have, candidate, asked, @coverage.question.cap)
  claim result.keys == gaps_closed(have, candidate, keys, @coverage.question.cap)
  claim terminates

  Coverage { question, reach } = @coverage
  cap = question.cap
  added = in_units(candidate, question.unit)
  proof closes_in_units(have, candidate, question.unit, asked, cap)
  proof closes_in_units(have, candidate, question.unit, keys, cap)
  proof closes_only_gaps(question.divided, added, multiples_in(asked, question.unit), cap)
  proof closes_only_gaps(question.divided, added, multiples_in(keys, question.unit), cap)

  // With few gaps, trying the candidate on each is far quicker than a whole new table.
  if reach.is_quicker_to_try(added, @gaps.size, @mean_gap, cap) {
    return Score {
      gaps: reach.count_made_with(added, @gaps, cap),
      keys: reach.count_made_with(added, @key_gaps, cap),
    }
  }

  after = (copy reach).adding(added)
  Score { gaps: after.count_made(@gaps, cap), keys: after.count_made(@key_gaps, cap) }
}
