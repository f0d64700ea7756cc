// Lemmas about adding a denomination a bundle at a time.
part of reach

// The amount can be made with at most `most` pieces of `last`, whatever its stock is.
spec fn can_make(
  others: [Denomination],
  last: Denomination,
  most: Int,
  amount: Int,
  cap: Int,
) -> Bool {
  decreases max(0, most + 1)

  most >= 0
    and (ways(others, amount - most * last.value, cap - most) > 0
      or can_make(others, last, most - 1, amount, cap))
}

spec fn is_fewest(
  fewest: [Int],
  others: [Denomination],
  last: Denomination,
  most: Int,
  highest: Int,
) -> Bool {
  fewest.size == highest + 1 and every amount, pieces in fewest {
    pieces >= 0
      and every cap in 0..=highest { (pieces <= cap) == can_make(others, last, most, amount, cap) }
  }
}

spec fn has_bundle(before: [Int], after: [Int], pieces: Int, worth: Int) -> Bool {
  worth >= 0 and after.size == before.size and every amount in 0..after.size {
    after[amount]
      == if amount < worth {
        before[amount]
      } else {
        min(before[amount], before[amount - worth] + pieces)
      }
  }
}

proof fn bundle_keeps_fewest(
  others: [Denomination],
  last: Denomination,
  added: Int,
  bundle: Int,
  highest: Int,
  before: [Int],
  after: [Int],
) {
  require 1 <= bundle <= added + 1, is_fewest(before, others, last, added, highest)
  require has_bundle(before, after, bundle, bundle * last.value)
  claim is_fewest(after, others, last, added + bundle, highest)

  prove every amount in 0..=highest {
    every cap in 0..=highest {
      (after[amount] <= cap) == can_make(others, last, added + bundle, amount, cap)
    }
  } by {
    splits_at(others, last, added, bundle, amount, cap)
    more_never_hurts(others, last, bundle - 1, added, amount, cap)
    more_never_hurts(others, last, added, added + bundle, amount, cap)
    needs_room(others, last, added, amount - bundle * last.value, cap - bundle)
  }
}

proof fn splits_at(
  others: [Denomination],
  last: Denomination,
  added: Int,
  bundle: Int,
  amount: Int,
  cap: Int,
) {
  require added >= -1, bundle >= 1
  decreases added + 1
  claim can_make(others, last, added + bundle, amount, cap)
    == (can_make(others, last, bundle - 1, amount, cap)
      or can_make(others, last, added, amount - bundle * last.value, cap - bundle))

  if added >= 0 { splits_at(others, last, added - 1, bundle, amount, cap) }
}

proof fn more_never_hurts(
  others: [Denomination],
  last: Denomination,
  fewer: Int,
  more: Int,
  amount: Int,
  cap: Int,
) {
  require fewer <= more
  decreases more - fewer
  claim if can_make(others, last, fewer, amount, cap) { can_make(others, last, more, amount, cap) }

  if fewer < more { more_never_hurts(others, last, fewer, more - 1, amount, cap) }
}

proof fn needs_room(others: [Denomination], last: Denomination, most: Int, amount: Int, cap: Int) {
  decreases max(0, most + 1)
  claim if can_make(others, last, most, amount, cap) { amount >= 0 and cap >= 0 }

  if most >= 0 {
    needs_room(others, last, most - 1, amount, cap)
    combinations.nothing_over_cap(others, amount - most * last.value, cap - most)
  }
}

proof fn ends_with_all(others: [Denomination], last: Denomination, highest: Size, fewest: [Int]) {
  spec most = caps.most_of(last, highest)

  require is_fewest(fewest, others, last, most, highest)

  claim every amount, pieces in fewest {
    every cap in 0..=highest { (pieces > cap) == is_gap(others + [last], amount, cap) }
  }

  prove every amount in 0..=highest {
    every cap in 0..=highest {
      can_make(others, last, most, amount, cap) == (ways(others + [last], amount, cap) > 0)
    }
  } by {
    made_below_or_above(others, last, most, amount, cap)
  }
}

proof fn made_below_or_above(
  others: [Denomination],
  last: Denomination,
  most: Int,
  amount: Int,
  cap: Int,
) {
  require most >= -1, is_within(most, last.stock)
  decreases most + 1
  claim (listing_from(others, last, 0, amount, cap).size > 0)
    == (can_make(others, last, most, amount, cap)
      or listing_from(others, last, most + 1, amount, cap).size > 0)

  if most >= 0 { made_below_or_above(others, last, most - 1, amount, cap) }
}

proof fn fewest_tells_gaps(reach: Reach, most: Size, cap: Int?) {
  require most <= reach.highest, caps.allow_the_same(reach.denominations, reach.highest, most, cap)
  claim every amount, pieces in reach.fewest {
    (pieces > most) == is_gap(reach.denominations, amount, cap)
  } by {
    prove (pieces > most) == is_gap(reach.denominations, amount, most)
  }
}

proof fn none_over_cap(
  others: [Denomination],
  last: Denomination,
  least: Int,
  amount: Int,
  cap: Int,
) {
  decreases max(0, amount + 1 - least * last.value)
  claim if least > cap { listing_from(others, last, least, amount, cap).is_empty() }

  if least * last.value <= amount {
    none_over_cap(others, last, least + 1, amount, cap)
    combinations.nothing_over_cap(others, amount - least * last.value, cap - least)
  }
}
