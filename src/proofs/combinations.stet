// Lemmas about `listing`.
part of combinations

proof fn listing_from_has(
  others: [Denomination],
  last: Denomination,
  least: Int,
  amount: Int,
  cap: Int?,
  counts: [Int],
) {
  decreases max(0, amount + 1 - least * last.value)

  spec at = counts.size - 1
  claim listing_from(others, last, least, amount, cap).has(counts)
    == (counts.size > 0
      and counts[at] >= least
      and is_within(counts[at], last.stock)
      and counts[at] * last.value <= amount
      and listing(others, amount - counts[at] * last.value, less(cap, counts[at]))
        .has(counts[..at]))

  if least * last.value <= amount {
    listing_from_has(others, last, least + 1, amount, cap, counts)
  }
}

pub proof fn nothing_over_cap(denominations: [Denomination], amount: Int, cap: Int?) {
  claim if not is_within(0, cap) { ways(denominations, amount, cap) == 0 }

  if listing(denominations, amount, cap).first() is some(counts) {
    listing_has(denominations, amount, cap, counts)
  }
}

pub proof fn listing_has(denominations: [Denomination], amount: Int, cap: Int?, counts: [Int]) {
  decreases denominations.size
  claim listing(denominations, amount, cap).has(counts)
    == is_combination(denominations, amount, cap, counts)

  if denominations.size > 0 {
    at = denominations.size - 1
    last = denominations[at]
    listing_from_has(denominations[..at], last, 0, amount, cap, counts)
    if counts.size > 0 {
      count = counts[counts.size - 1]
      listing_has(
        denominations[..at],
        amount - count * last.value,
        less(cap, count),
        counts[..counts.size - 1],
      )
    }
  }
}

proof fn none_precedes_itself(counts: [Int]) { claim not comes_before(counts, counts) }

spec fn is_ordered(listed: [[Int]]) -> Bool {
  every j in 0..listed.size {
    every i in 0..j { comes_before(listed[i], listed[j]) }
  }
}

proof fn listing_is_ordered(denominations: [Denomination], amount: Int, cap: Int?) {
  decreases (denominations.size, 0, 0)
  claim is_ordered(listing(denominations, amount, cap))

  if denominations.size > 0 {
    at = denominations.size - 1
    listing_from_is_ordered(denominations[..at], denominations[at], 0, amount, cap)
  }
}

proof fn listing_from_is_ordered(
  others: [Denomination],
  last: Denomination,
  least: Int,
  amount: Int,
  cap: Int?,
) {
  decreases (others.size, 1, max(0, amount + 1 - least * last.value))

  spec listed = listing_from(others, last, least, amount, cap)
  claim is_ordered(listed)
  claim every counts in listed {
    counts.size == others.size + 1 and counts[others.size] >= least
  }

  left = amount - least * last.value
  if left >= 0 and is_within(least, last.stock) {
    rest = listing(others, left, less(cap, least))
    listing_from_is_ordered(others, last, least + 1, amount, cap)
    listing_is_ordered(others, left, less(cap, least))
    prove every counts in rest { counts.size == others.size } by {
      listing_has(others, left, less(cap, least), counts)
    }

    join_is_ordered(listing_from(others, last, least + 1, amount, cap), rest, others.size, least)
  }
}

proof fn join_is_ordered(earlier: [[Int]], rest: [[Int]], size: Int, count: Int) {
  require size >= 0, is_ordered(earlier), is_ordered(rest)
  require every counts in earlier { counts.size == size + 1 and counts[size] > count }
  require every counts in rest { counts.size == size }

  spec later = rest.map(counts => counts + [count])
  claim is_ordered(earlier + later)
}
