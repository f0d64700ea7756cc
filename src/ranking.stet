// Finds the combination at any position in the listing, without going through those before it.
import big { Nat }
import ./combinations { listing, listing_from }
import ./counting { Table }
import ./supply { Denomination, Quantity }

pub type Index {
  pub readonly denominations: List<Denomination>,
  pub readonly highest: Size,
  pub readonly cap: Quantity?,
  tables: List<Table>,  // The one at n is for the first n denominations.
}
  claim @tables.size == @denominations.size + 1 and every at, table in @tables {
    table.denominations == @denominations[..at] and table.highest == @highest and table.cap == @cap
  }

pub fn Index.of(denominations: [Denomination], highest: Size, cap: Quantity?) -> Index {
  claim result.denominations == denominations and result.highest == highest and result.cap == cap

  var tables: List<Table> = [Table.empty(highest, cap)]
  for at, denomination in denominations {
    invariant tables.size == at + 1 and every size, table in tables {
      table.denominations == denominations[..size] and table.highest == highest and table.cap == cap
    }

    tables.push(tables[at].adding(denomination))
  }

  Index { denominations, highest, cap, tables }
}

pub fn Index.ways(self, amount: Size) -> Nat {
  proved require amount <= @highest
  claim result.value() == listing(@denominations, amount, @cap).size

  @tables[@denominations.size].ways(amount, @cap)
}

// Returns the combination that has `rank` others before it.
pub fn Index.combination(self, amount: Size, rank: Nat) -> List<Int> {
  proved require amount <= @highest, rank.value() < listing(@denominations, amount, @cap).size
  claim result == listing(@denominations, amount, @cap)[rank.value()]

  spec wanted = listing(@denominations, amount, @cap)[rank.value()]
  var counts = List.filled(@denominations.size, 0), rest = Place { amount, cap: @cap, rank }
  for at in reverse 0..@denominations.size {
    invariant wanted == rest.combination(@denominations[..at]) + counts[at..]

    (count, smaller) = split_last(@tables[at + 1], rest)
    counts[at] = count
    rest = smaller
  }

  counts
}

// A position in the listing for one amount and cap.
data Place { amount: Size, cap: Int?, rank: Nat }

spec fn Place.is_in(self, denominations: [Denomination]) -> Bool {
  @rank.value() < listing(denominations, @amount, @cap).size
}

spec fn Place.combination(self, denominations: [Denomination]) -> [Int] {
  require @is_in(denominations)

  listing(denominations, @amount, @cap)[@rank.value()]
}

// Returns how many pieces of the table's last denomination the combination at `place` has, and
// where the rest of it is in the listing for the other denominations.
fn split_last(table: Table, place: Place) -> (Size, Place) {
  proved require table.covers(place.amount, place.cap), not table.denominations.is_empty()
  proved require place.is_in(table.denominations)
  spec others = table.denominations[..table.denominations.size - 1]
  claim table.covers(result.1.amount, result.1.cap) and result.1.is_in(others)
  claim place.combination(table.denominations) == result.1.combination(others) + [result.0]

  Place { amount, cap, rank } = place
  last = table.last_denomination()

  // Those with the most pieces of `last` come first, so bisect for the count that reaches `rank`.
  var count = 0, too_many = amount / last.value + 1
  while too_many - count > 1 {
    // The combination has at least `count` pieces of `last`, and fewer than `too_many`.
    invariant rank.value() < listing_from(others, last, count, amount, cap).size
    invariant rank.value() >= listing_from(others, last, too_many, amount, cap).size

    middle = (count + too_many) / 2
    if rank.compare(table.ways_from(middle, amount, cap)) < 0 {
      count = middle
    } else {
      too_many = middle
    }
  }

  proof higher_counts_come_first(others, last, count, amount, cap)
  rest = Place {
    amount: amount - count * last.value,
    cap: if cap is some(most) { most - count } else { none },
    rank: rank.checked_sub(table.ways_from(too_many, amount, cap))
      else panic("the search overshot"),
  }

  (count, rest)
}

proof fn higher_counts_come_first(
  others: [Denomination],
  last: Denomination,
  count: Int,
  amount: Int,
  cap: Int?,
) {
  require count >= 0
  decreases count
  claim listing_from(others, last, count, amount, cap)
    .is_prefix_of(listing_from(others, last, 0, amount, cap))

  if count > 0 {
    higher_counts_come_first(others, last, count - 1, amount, cap)
  }
}
