// Answers how many ways there are to make each amount that's asked about.
import big { Nat }
import ./amounts { Amounts }
import ./caps
import ./combinations { listing, ways }
import ./counting { Table }
import ./supply { Denomination, Quantity }
import ./units { Reduced }

pub type Tally { pub readonly question: Reduced, table: Table }
  claim @table.denominations == @question.divided and @table.highest == @question.highest
  claim caps.allow_the_same(@table.denominations, @table.highest, @table.cap, @question.cap)

// A breakdown needs a row of the table for each number of pieces, even if there's no cap.
pub type Detail = totals | by_pieces

pub spec fn Tally.has_breakdowns(self) -> Bool {
  @table.cap is some(most) and most <= @table.highest
}

pub fn Tally.of(
  denominations: [Denomination],
  amounts: Amounts,
  cap: Quantity?,
  detail: Detail,
) -> Tally {
  claim result.question.is_about(denominations, amounts, cap)
  claim if detail is :by_pieces { result.has_breakdowns() }
  claim terminates

  question = Reduced.of(denominations, amounts, cap)
  most: Quantity? = match detail {
    :totals => caps.binding(question.divided, question.highest, cap)
    :by_pieces => caps.tightened(question.divided, question.highest, cap)
  }

  table = Table.of(question.divided, question.highest, most)
  Tally { question, table }
}

pub fn Tally.ways(self, amount: Size) -> Nat {
  proved require @question.amounts.has(amount)
  claim result.value() == ways(@question.denominations, amount, @question.cap)
  claim terminates

  units = @question.to_units(amount) else return Nat.zero()
  @table.ways(units, @table.cap)
}

// `by_pieces[n]` counts the combinations of exactly n pieces. It ends where the rest would be 0.
pub data Breakdown { total: Nat, by_pieces: List<Nat> }

pub spec fn Breakdown.describes(self, listed: [[Int]]) -> Bool {
  @total.value() == listed.size
    and @by_pieces.sum(count => count.value()) == listed.size
    and every pieces, count in @by_pieces {
      count.value() == listed.count(counts => counts.sum() == pieces)
    }
    and every counts in listed { counts.sum() < @by_pieces.size }
}

pub fn Tally.breakdown(self, amount: Size) -> Breakdown {
  proved require @has_breakdowns(), @question.amounts.has(amount)
  claim result.describes(listing(@question.denominations, amount, @question.cap))
  claim terminates

  units = @question.to_units(amount) else return Breakdown { total: Nat.zero(), by_pieces: [] }
  breakdown(@table, units, @table.cap else panic("the table has a row for each cap"))
}

fn breakdown(table: Table, amount: Size, cap: Size) -> Breakdown {
  proved require table.covers(amount, cap)
  claim result.describes(listing(table.denominations, amount, cap))

  total = table.ways(amount, cap)
  var by_pieces = List<Nat>(), so_far = Nat.zero()
  proof combinations.nothing_over_cap(table.denominations, amount, -1)
  while so_far.compare(total) < 0 {
    invariant so_far.value() == ways(table.denominations, amount, by_pieces.size - 1)
    invariant so_far.value() == by_pieces.sum(count => count.value()) <= total.value()
    decreases cap + 1 - by_pieces.size

    proof caps.one_more_piece(table.denominations, amount, by_pieces.size, cap)
    with_one_more = table.ways(amount, by_pieces.size)
    by_pieces.push(with_one_more.checked_sub(so_far) else panic("a higher cap can't allow less"))
    so_far = with_one_more
  }

  proof caps.none_are_over(table.denominations, amount, cap, by_pieces.size - 1)
  Breakdown { total, by_pieces }
}
