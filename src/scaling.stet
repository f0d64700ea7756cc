// Multiplying every value and amount by one number changes no count, score or choice. This is in
// the terms that every answer is proved in, and nothing here runs.
import ./combinations { listing }
import ./scoring { closes_in_units }
import ./supply { Denomination, Value }
import ./transcript { choice, merit }
import ./units { are_multiples, divided, listing_in_units, multiples_in }

pub spec fn are_scaled(large: [Denomination], small: [Denomination], factor: Value) -> Bool {
  large.size == small.size and every at, denomination in small {
    large[at].value == denomination.value * factor and large[at].stock == denomination.stock
  }
}

pub spec fn scaled(amounts: [Int], factor: Value) -> [Int] {
  amounts.map(amount => amount * factor)
}

// The combinations are the same, and so are the counts, breakdowns, pages and gaps.
pub proof fn changes_no_count(
  large: [Denomination],
  small: [Denomination],
  factor: Value,
  amount: Int,
  cap: Int?,
) {
  require are_scaled(large, small, factor)
  claim listing(large, amount * factor, cap) == listing(small, amount, cap)

  divides_back(large, small, factor)
  listing_in_units(large, factor, amount * factor, cap)
}

pub proof fn changes_no_score_or_choice(
  large: [Denomination],
  small: [Denomination],
  large_candidates: [Denomination],
  small_candidates: [Denomination],
  factor: Value,
  amounts: [Int],
  keys: [Int],
  cap: Int?,
) {
  require are_scaled(large, small, factor), are_scaled(large_candidates, small_candidates, factor)

  spec large_amounts = scaled(amounts, factor)
  spec large_keys = scaled(keys, factor)
  claim large_candidates.map(candidate => merit(large, candidate, large_amounts, large_keys, cap))
    == small_candidates.map(candidate => merit(small, candidate, amounts, keys, cap))
  claim choice(large, large_candidates, large_amounts, large_keys, cap)
    == choice(small, small_candidates, amounts, keys, cap)

  // The key amounts divide back just as the amounts do, and so do both lists of denominations.
  divides_back(large, small, factor)
  divides_back(large_candidates, small_candidates, factor)
  amounts_divide_back(amounts, factor)
  amounts_divide_back(keys, factor)
  prove every at, candidate in large_candidates {
    merit(large, candidate, large_amounts, large_keys, cap)
      == merit(small, small_candidates[at], amounts, keys, cap)
  } by {
    closes_in_units(large, candidate, factor, large_amounts, cap)
  }
}

proof fn divides_back(large: [Denomination], small: [Denomination], factor: Value) {
  require are_scaled(large, small, factor)
  claim are_multiples(large, factor) and divided(large, factor) == small
}

proof fn amounts_divide_back(amounts: [Int], factor: Value) {
  decreases amounts.size
  claim multiples_in(scaled(amounts, factor), factor) == amounts

  if amounts.last() is some(amount) { amounts_divide_back(amounts[..amounts.size - 1], factor) }
}
