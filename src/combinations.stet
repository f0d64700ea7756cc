// What a combination is, and the order that combinations are listed in. The other modules' claims
// are written in these terms, and nothing here runs.
//
// A combination is a list of counts, with one for each denomination. It doesn't record an order of
// pieces, so the same pieces can't be written in two ways.
part proofs/combinations

import ./supply { Denomination }

// A limit of none allows any number.
pub spec fn is_within(number: Int, limit: Int?) -> Bool {
  if limit is some(most) { number <= most } else { true }
}

// What's left of a limit once some of it has been used. It's negative if too much was.
pub spec fn less(limit: Int?, used: Int) -> Int? {
  if limit is some(most) { most - used } else { none }
}

pub spec fn worth(denominations: [Denomination], counts: [Int]) -> Int {
  require counts.size == denominations.size

  if counts.is_empty() { return 0 }
  last = counts.size - 1
  worth(denominations[..last], counts[..last]) + counts[last] * denominations[last].value
}

// These counts hit the amount exactly, and respect the stock and the cap on pieces.
pub spec fn is_combination(
  denominations: [Denomination],
  amount: Int,
  cap: Int?,
  counts: [Int],
) -> Bool {
  counts.size == denominations.size
    and every i in 0..counts.size {
      counts[i] >= 0 and is_within(counts[i], denominations[i].stock)
    }
    and worth(denominations, counts) == amount
    and is_within(counts.sum(), cap)
}

// The combination with more of the last denomination comes first. If they tie, the one before it
// decides, and so on.
pub spec fn comes_before(a: [Int], b: [Int]) -> Bool {
  if a.is_empty() or a.size != b.size { return false }
  last = a.size - 1
  a[last] > b[last] or (a[last] == b[last] and comes_before(a[..last], b[..last]))
}

// Every combination for an amount, in order. `listing_is_exact` proves that it's just that.
pub spec fn listing(denominations: [Denomination], amount: Int, cap: Int?) -> [[Int]] {
  decreases (denominations.size, 0, 0)

  if denominations.is_empty() {
    return if amount == 0 and is_within(0, cap) { [[]] } else { [] }
  }

  last = denominations.size - 1
  listing_from(denominations[..last], denominations[last], 0, amount, cap)
}

// The combinations of `others` and `last` that have `least` or more pieces of `last`.
pub spec fn listing_from(
  others: [Denomination],
  last: Denomination,
  least: Int,
  amount: Int,
  cap: Int?,
) -> [[Int]] {
  decreases (others.size, 1, max(0, amount + 1 - least * last.value))

  left = amount - least * last.value
  if left < 0 or not is_within(least, last.stock) { return [] }
  listing_from(others, last, least + 1, amount, cap)
    + listing(others, left, less(cap, least)).map(counts => counts + [least])
}

// The number of ways to make an amount.
pub spec fn ways(denominations: [Denomination], amount: Int, cap: Int?) -> Int {
  listing(denominations, amount, cap).size
}

pub proof fn listing_is_exact(
  denominations: [Denomination],
  amount: Int,
  cap: Int?,
  counts: [Int],
) {
  spec listed = listing(denominations, amount, cap)

  // It has every combination, and nothing else.
  claim listed.has(counts) == is_combination(denominations, amount, cap, counts)

  // They're in order, and none appears twice.
  claim every j in 0..listed.size {
    every i in 0..j {
      comes_before(listed[i], listed[j]) and listed[i] != listed[j]
    }
  }

  listing_has(denominations, amount, cap, counts)
  listing_is_ordered(denominations, amount, cap)
  prove every item in listed { not comes_before(item, item) } by { none_precedes_itself(item) }
}
