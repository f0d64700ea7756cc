// Answers how many ways there are to make each amount that's asked about.
import big { Nat }
import ./amounts { Amounts }
import ./caps
import ./combinations { listing, ways }
import ./counting { Table }
import ./supply { Denomination, Quantity }

pub fn counts(denominations: [Denomination], amounts: Amounts, cap: Quantity?) -> List<Nat> {
  claim result.size == amounts.listed().size
  claim every at, count in result {
    count.value() == ways(denominations, amounts.listed()[at], cap)
  }

  claim terminates

  highest = amounts.highest()
  table = Table.of(denominations, highest, caps.binding(denominations, highest, cap))
  amounts.list().map(amount => table.ways(amount, table.cap))
}

// `by_pieces[n]` counts the combinations of exactly n pieces. It ends where the rest would be 0.
pub data Breakdown { total: Nat, by_pieces: List<Nat> }

pub spec fn Breakdown.describes(self, listed: [[Int]]) -> Bool {
  @total.value() == listed.size
    and @by_pieces.sum(count => count.value()) == listed.size
    and every pieces, count in @by_pieces {
      count.value() == listed.count(counts => counts.sum() == pieces)
    }
    and every counts in listed { counts.sum() < @by_pieces.size }
}

pub fn breakdowns(
  denominations: [Denomination],
  amounts: Amounts,
  cap: Quantity?,
) -> List<Breakdown> {
  claim result.size == amounts.listed().size
  claim every at, found in result {
    found.describes(listing(denominations, amounts.listed()[at], cap))
  }

  claim terminates

  highest = amounts.highest()
  most = caps.tightened(denominations, highest, cap)
  table = Table.of(denominations, highest, most)
  amounts.list().map(amount => breakdown(table, amount, most))
}

fn breakdown(table: Table, amount: Size, cap: Size) -> Breakdown {
  proved require table.covers(amount, cap)
  claim result.describes(listing(table.denominations, amount, cap))

  total = table.ways(amount, cap)
  var by_pieces = List<Nat>(), so_far = Nat.zero()
  proof combinations.nothing_over_cap(table.denominations, amount, -1)
  while so_far.compare(total) < 0 {
    invariant so_far.value() == ways(table.denominations, amount, by_pieces.size - 1)
    invariant so_far.value() == by_pieces.sum(count => count.value()) <= total.value()
    decreases cap + 1 - by_pieces.size

    proof caps.one_more_piece(table.denominations, amount, by_pieces.size, cap)
    with_one_more = table.ways(amount, by_pieces.size)
    by_pieces.push(with_one_more.checked_sub(so_far) else panic("a higher cap can't allow less"))
    so_far = with_one_more
  }

  proof caps.none_are_over(table.denominations, amount, cap, by_pieces.size - 1)
  Breakdown { total, by_pieces }
}
