// Counts combinations without listing them, by adding one denomination at a time to a table.
part proofs/counting

import big { Nat }
import ./combinations { is_within, less, listing, listing_from, ways }
import ./packed { Counts }
import ./supply { Denomination, Quantity }

// The number of ways that there would be if the last denomination never ran out.
spec fn ways_if_unlimited(
  others: [Denomination],
  last: Denomination,
  amount: Int,
  cap: Int?,
) -> Int {
  decreases max(0, amount + 1)

  if amount < 0 or not is_within(0, cap) { return 0 }
  ways(others, amount, cap) + ways_if_unlimited(others, last, amount - last.value, less(cap, 1))
}

// Holds the number of ways to make each amount up to `highest`, under each cap up to `cap`.
//
// Its cells ignore the stock of the last denomination. That way, the combinations that have any
// range of counts of it are the difference of two cells, and a large stock costs nothing.
pub type Table {
  // Only claims need them all. An index has a table for each, so real copies would be costly.
  pub readonly denominations: ProofOnly<List<Denomination>>,
  last: Denomination?,
  pub readonly highest: Size,
  pub readonly cap: Quantity?,
  // There's a row for each cap from 0, or just one if there's no cap. They share one block of
  // memory, so that a table that's far too large is refused at once, and not after it has filled up
  // the machine.
  cells: Counts,
}
  claim @last == @denominations.last()
  claim @denominations.is_empty()
    or (@cells.values().size == ((@cap else 0) + 1) * (@highest + 1)
      and is_filled(
        @cells.values(),
        @denominations[..@denominations.size - 1],
        @denominations[@denominations.size - 1],
        @highest,
        @cap,
      ))

spec fn row_cap(cap: Int?, row: Int) -> Int? {
  if cap is none { none } else { row }
}

spec fn is_filled(
  cells: [Int],
  others: [Denomination],
  last: Denomination,
  highest: Size,
  cap: Int?,
) -> Bool {
  every at, cell in cells {
    cell == ways_if_unlimited(others, last, at % (highest + 1), row_cap(cap, at / (highest + 1)))
  }
}

pub spec fn Table.covers(self, amount: Int, cap: Int?) -> Bool {
  amount <= @highest
    and if cap is some(most) { @cap is some(limit) and most <= limit } else { @cap is none }
}

pub fn Table.empty(highest: Size, cap: Quantity?) -> Table {
  claim result.denominations.is_empty() and result.highest == highest and result.cap == cap

  Table { denominations: proof_only([]), last: none, highest, cap, cells: Counts.with_room(0) }
}

pub fn Table.of(denominations: [Denomination], highest: Size, cap: Quantity?) -> Table {
  claim result.denominations == denominations and result.highest == highest and result.cap == cap

  var table = Table.empty(highest, cap)
  for denomination in denominations { table = table.adding(denomination) }

  table
}

pub fn Table.adding(self, last: Denomination) -> Table {
  claim result.denominations == @denominations + [last]
  claim result.highest == @highest and result.cap == @cap

  width = @highest + 1
  size = Int.of((i128(@cap else 0) + 1) * width) else out_of_memory()
  var cells = Counts.with_room(size)
  for row in 0..(@cap else 0) + 1 {
    invariant cells.values().size == row * width

    cap: Int? = if @cap is none { none } else { row }
    row_after_a_piece = if @cap is none { row } else { row - 1 }
    for amount in 0..width {
      invariant cells.values().size == row * width + amount
      invariant is_filled(cells.values(), @denominations, last, @highest, @cap)

      // A combination either has no piece of `last`, or is such a piece and a smaller combination.
      var count = @ways(amount, cap)
      left = amount - last.value
      if left >= 0 and row_after_a_piece >= 0 {
        count = count.add(cells.get(row_after_a_piece * width + left))
      }

      cells.push(count)
    }
  }

  Table {
    denominations: proof_only(@denominations + [last]),
    last,
    highest: @highest,
    cap: @cap,
    cells,
  }
}

pub fn Table.ways(self, amount: Size, cap: Int?) -> Nat {
  proved require @covers(amount, cap)
  claim result.value() == ways(@denominations, amount, cap)

  if @last is not none { return @ways_from(0, amount, cap) }
  Nat.from_u64(if amount == 0 and (cap else 0) >= 0 { 1 } else { 0 })
}

pub fn Table.last_denomination(self) -> Denomination {
  proved require not @denominations.is_empty()
  claim result == @denominations[@denominations.size - 1]

  @last else panic("the table has a denomination")
}

// Counts the combinations that have `least` or more pieces of the last denomination.
pub fn Table.ways_from(self, least: Quantity, amount: Size, cap: Int?) -> Nat {
  proved require @covers(amount, cap), not @denominations.is_empty()
  spec others = @denominations[..@denominations.size - 1]
  claim result.value() == listing_from(others, @denominations[others.size], least, amount, cap).size

  last = @last_denomination()
  proof from_is_a_difference(others, last, least, amount, cap)
  enough = @cell_after(least, amount, cap)
  stock = last.stock else return enough
  if stock < least { return Nat.zero() }
  if stock >= amount { return enough }
  enough.checked_sub(@cell_after(stock + 1, amount, cap))
    else panic("a part can't exceed the whole")
}

// The cell for what's left once `used` pieces of the last denomination are set aside.
fn Table.cell_after(self, used: Quantity, amount: Size, cap: Int?) -> Nat {
  proved require @covers(amount, cap), not @denominations.is_empty()
  spec others = @denominations[..@denominations.size - 1]
  spec last = @denominations[others.size]
  claim result.value()
    == ways_if_unlimited(others, last, amount - used * last.value, less(cap, used))

  left = amount - i128(used) * @last_denomination().value
  row = if cap is some(most) { i128(most) - used } else { 0 }
  if left < 0 or row < 0 { return Nat.zero() }
  @cells.get(Int(row) * (@highest + 1) + Int(left))
}
