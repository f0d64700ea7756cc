// Cuts the combinations for a range of amounts into pages.
import big { Nat }
import ./amounts { Amounts }
import ./caps
import ./combinations { comes_before, is_combination, listing, worth }
import ./ranking { Index }
import ./supply { Denomination, Quantity }

pub type PageSize = Int where it >= 1

pub data Row { amount: Size, counts: List<Int> }

// `total` counts the combinations on all of the pages, and `skipped` those before this one.
pub data Page { rows: List<Row>, skipped: Nat, total: Nat }

// The listings for the amounts from `first` up to but not including `end`, one after another.
pub spec fn listings(denominations: [Denomination], first: Int, end: Int, cap: Int?) -> [[Int]] {
  decreases max(0, end - first)

  // Each one is a combination for an amount in the range.
  claim every counts in result {
    counts.size == denominations.size and first <= worth(denominations, counts) < end
  } by {
    combinations.listing_has(denominations, end - 1, cap, counts)
  }

  if end <= first { return [] }
  listings(denominations, first, end - 1, cap) + listing(denominations, end - 1, cap)
}

pub proof fn listings_are_exact(
  denominations: [Denomination],
  first: Int,
  end: Int,
  cap: Int?,
  counts: [Int],
) {
  decreases max(0, end - first)

  spec all = listings(denominations, first, end, cap)

  // They have every combination for an amount in the range, and nothing else.
  claim all.has(counts)
    == any amount in first..end { is_combination(denominations, amount, cap, counts) }

  // Lower amounts come first, each amount's are in order, and none appears twice.
  claim every j in 0..all.size {
    every i in 0..j {
      is_listed_before(denominations, all[i], all[j]) and all[i] != all[j]
    }
  }

  if first < end {
    listings_are_exact(denominations, first, end - 1, cap, counts)
    combinations.listing_is_exact(denominations, end - 1, cap, counts)
    prove every other in listing(denominations, end - 1, cap) {
      is_combination(denominations, end - 1, cap, other)
    } by {
      combinations.listing_has(denominations, end - 1, cap, other)
    }
  }
}

pub spec fn is_listed_before(denominations: [Denomination], a: [Int], b: [Int]) -> Bool {
  require a.size == denominations.size, b.size == denominations.size

  worth(denominations, a) < worth(denominations, b)
    or (worth(denominations, a) == worth(denominations, b) and comes_before(a, b))
}

// Pages are numbered from 1. One that's past the end has no rows.
pub fn page(
  denominations: [Denomination],
  amounts: Amounts,
  cap: Quantity?,
  number: Nat,
  size: PageSize,
) -> Page {
  require not number.is_zero()
  spec all = listings(denominations, amounts.first, amounts.last + 1, cap)
  spec start = (number.value() - 1) * size

  // A page is its own stretch of the whole listing, and only the last one is short.
  claim result.total.value() == all.size and result.skipped.value() == start
  claim result.rows.size == max(0, min(size, all.size - start))
  claim every at, row in result.rows { row.counts == all[start + at] }

  // Nobody is shown a combination that they can't use.
  claim every row in result.rows {
    amounts.first <= row.amount <= amounts.last
      and is_combination(denominations, row.amount, cap, row.counts)
  }

  claim terminates

  index = Index.of(denominations, amounts.last, caps.binding(denominations, amounts.last, cap))
  one = Nat.from_u64(1)
  skipped = (number.checked_sub(one) else panic("there's no page 0")).mul(Nat.from_u64(u64(size)))
  var rows = List<Row>(), total = Nat.zero()
  for amount in amounts.first..amounts.last + 1 {
    spec earlier = listings(denominations, amounts.first, amount, cap)

    invariant total.value() == earlier.size
    invariant rows.size == max(0, min(size, earlier.size - start))
    invariant every at, row in rows { row.counts == earlier[start + at] }

    // The page may start partway through this amount's combinations, or after them.
    rank = skipped.checked_sub(total) else Nat.zero()
    rows.append(rows_from(index, amount, rank, size - rows.size))
    total = total.add(index.ways(amount))
    prove every counts in listing(denominations, amount, cap) {
      is_combination(denominations, amount, cap, counts)
    } by {
      combinations.listing_has(denominations, amount, cap, counts)
    }
  }

  Page { rows, skipped, total }
}

// Returns as many of an amount's combinations as there's room for, from the one at rank `first`.
fn rows_from(index: Index, amount: Size, first: Nat, room: Quantity) -> List<Row> {
  proved require amount <= index.highest
  spec listed = listing(index.denominations, amount, index.cap)
  claim result.size == max(0, min(room, listed.size - first.value()))
  claim every at, row in result {
    row.amount == amount and row.counts == listed[first.value() + at]
  }

  end = index.ways(amount)
  var rows = List<Row>(), rank = first
  while rows.size < room and rank.compare(end) < 0 {
    invariant rank.value() == first.value() + rows.size

    rows.push(Row { amount, counts: index.combination(amount, rank) })
    rank = rank.add(Nat.from_u64(1))
  }

  rows
}
