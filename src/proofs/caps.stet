// Lemmas about the number of pieces in a combination.
part of caps

proof fn pieces_are_bounded(
  denominations: [Denomination],
  amount: Int,
  counts: [Int],
  highest: Size,
  smallest: Int,
) {
  require is_combination(denominations, amount, none, counts), amount <= highest, smallest >= 1
  require every denomination in denominations { denomination.value >= smallest }
  decreases counts.size
  claim 0 <= counts.sum() * smallest <= amount
  claim counts.sum() <= denominations.sum(denomination => i128(most_of(denomination, highest)))

  if counts.size > 0 {
    at = counts.size - 1
    pieces_are_bounded(
      denominations[..at],
      amount - counts[at] * denominations[at].value,
      counts[..at],
      highest,
      smallest,
    )
  }
}

pub proof fn cap_is_a_filter(denominations: [Denomination], amount: Int, cap: Int) {
  decreases (denominations.size, 0, 0)
  claim listing(denominations, amount, cap)
    == listing(denominations, amount, none).filter(counts => counts.sum() <= cap)

  if denominations.size > 0 {
    at = denominations.size - 1
    cap_filters_from(denominations[..at], denominations[at], 0, amount, cap)
  }
}

proof fn cap_filters_from(
  others: [Denomination],
  last: Denomination,
  least: Int,
  amount: Int,
  cap: Int,
) {
  decreases (others.size, 1, max(0, amount + 1 - least * last.value))
  claim listing_from(others, last, least, amount, cap)
    == listing_from(others, last, least, amount, none).filter(counts => counts.sum() <= cap)

  left = amount - least * last.value
  if left >= 0 and is_within(least, last.stock) {
    cap_filters_from(others, last, least + 1, amount, cap)
    cap_is_a_filter(others, left, cap - least)
    filter_extended(listing(others, left, none), least, cap)
  }
}

proof fn filter_extended(listed: [[Int]], count: Int, cap: Int) {
  claim listed.map(counts => counts + [count]).filter(counts => counts.sum() <= cap)
    == listed.filter(counts => counts.sum() <= cap - count).map(counts => counts + [count])
}

proof fn high_cap_is_no_cap(denominations: [Denomination], highest: Int, cap: Int) {
  require every amount in 0..=highest {
    every counts in listing(denominations, amount, none) { counts.sum() <= cap }
  }

  claim allow_the_same(denominations, highest, none, cap)

  prove every amount in 0..=highest {
    listing(denominations, amount, cap) == listing(denominations, amount, none)
  } by {
    cap_is_a_filter(denominations, amount, cap)
  }
}

// Raising the cap to `pieces` lets in just the combinations that have that many.
pub proof fn one_more_piece(denominations: [Denomination], amount: Int, pieces: Int, cap: Int) {
  require pieces <= cap

  spec listed = listing(denominations, amount, cap)
  claim listing(denominations, amount, pieces).size <= listed.size
  claim listing(denominations, amount, pieces).size
    == listing(denominations, amount, pieces - 1).size
      + listed.count(counts => counts.sum() == pieces)

  cap_is_a_filter(denominations, amount, pieces - 1)
  filters_differ(listing(denominations, amount, none), pieces, cap)
}

proof fn filters_differ(listed: [[Int]], pieces: Int, cap: Int) {
  require pieces <= cap

  spec allowed = listed.filter(counts => counts.sum() <= cap)
  spec up_to_pieces = listed.filter(counts => counts.sum() <= pieces).size
  claim up_to_pieces <= allowed.size
  claim up_to_pieces
    == listed.filter(counts => counts.sum() <= pieces - 1).size
      + allowed.count(counts => counts.sum() == pieces)
}

// If a cap leaves as many combinations as another does, it allows all of the other's.
pub proof fn none_are_over(denominations: [Denomination], amount: Int, cap: Int, pieces: Int) {
  spec listed = listing(denominations, amount, cap)

  require listing(denominations, amount, pieces).size == listed.size

  claim every counts in listed { counts.sum() <= pieces }

  cap_is_a_filter(denominations, amount, pieces)
  filters_agree(listing(denominations, amount, none), cap, pieces)
}

proof fn filters_agree(listed: [[Int]], cap: Int, pieces: Int) {
  spec allowed = listed.filter(counts => counts.sum() <= cap)
  spec up_to_pieces = listed.filter(counts => counts.sum() <= pieces).size
  claim if pieces < cap {
    allowed.size == up_to_pieces + allowed.count(counts => counts.sum() > pieces)
  }
}

pub proof fn no_more_pieces_than_amount(denominations: [Denomination], amount: Size, cap: Int?) {
  claim every counts in listing(denominations, amount, cap) { counts.sum() <= amount } by {
    combinations.listing_has(denominations, amount, cap, counts)
    pieces_are_bounded(denominations, amount, counts, amount, 1)
  }
}

pub proof fn highest_is_cap_enough(denominations: [Denomination], highest: Size, cap: Int?) {
  claim allow_the_same(denominations, highest, min(cap else highest, highest), cap)

  prove every amount in 0..=highest {
    every counts in listing(denominations, amount, none) { counts.sum() <= highest }
  } by {
    no_more_pieces_than_amount(denominations, amount, none)
  }

  if cap is some(limit) and limit > highest { high_cap_is_no_cap(denominations, highest, limit) }
}
