// Finds how many pieces a combination could have at most. A table has a row for each number of
// pieces, so this keeps a generous cap from making it larger.
part proofs/caps

import ./combinations { is_combination, is_within, less, listing, listing_from, worth }
import ./supply { Denomination, Quantity }

// The most pieces of one denomination that a combination for up to `highest` can have.
pub fn most_of(denomination: Denomination, highest: Size) -> Size {
  that_fit = highest / denomination.value
  if denomination.stock is some(stock) { min(stock, that_fit) } else { that_fit }
}

// Returns a number of pieces that no combination for up to `highest` exceeds.
fn most_pieces(denominations: [Denomination], highest: Size) -> Size {
  claim every amount in 0..=highest {
    every counts in listing(denominations, amount, none) { counts.sum() <= result }
  }

  smallest = denominations.min_by(denomination => denomination.value)?.value else 1
  at_hand = denominations.sum(denomination => i128(most_of(denomination, highest)))
  most = Int(min(at_hand, i128(highest / smallest)))
  prove every amount in 0..=highest {
    every counts in listing(denominations, amount, none) { counts.sum() <= most }
  } by {
    combinations.listing_has(denominations, amount, none, counts)
    pieces_are_bounded(denominations, amount, counts, highest, smallest)
  }

  most
}

// Two caps allow just the same combinations, for each amount up to `highest`.
pub spec fn allow_the_same(denominations: [Denomination], highest: Int, a: Int?, b: Int?) -> Bool {
  every amount in 0..=highest {
    listing(denominations, amount, a) == listing(denominations, amount, b)
  }
}

// Returns the cap, or none if it's too high to rule anything out.
pub fn binding(denominations: [Denomination], highest: Size, cap: Quantity?) -> Quantity? {
  claim allow_the_same(denominations, highest, result, cap)

  limit = try cap
  if limit < most_pieces(denominations, highest) { return limit }
  proof high_cap_is_no_cap(denominations, highest, limit)
  none
}

// Returns a cap that allows the same combinations and isn't needlessly high, even if there was
// none.
pub fn tightened(denominations: [Denomination], highest: Size, cap: Quantity?) -> Size {
  claim allow_the_same(denominations, highest, result, cap)
  claim result <= highest

  most = most_pieces(denominations, highest)
  if cap is some(limit) and limit < most { return limit }
  proof if cap is some(limit) { high_cap_is_no_cap(denominations, highest, limit) }
  most
}
