import ./model { Parts, Picks, Small, SmallValue }
import ./samples { parsed }

test "the amounts between the multiples of the unit aren't gone through" {
  amounts = parsed<Amounts>("1..{1 << 56}/3")
  var cursor = Cursor.at(Nat.from_u64(1), [Denomination { value: 1 << 52 }], amounts, none)
  expect cursor.total() == Nat.from_u64(6)
  expect cursor.next() == Row { amount: 4 << 52, counts: [4] }
}

test "the pages together are the model's list" (
  picks: Picks,
  parts: Parts,
  cap: Small?,
  size: SmallValue,
) {
  denominations = model.denominations_of(picks)
  amounts = model.amounts_of(parts)
  var expected = List<(Int, List<Int>)>()
  for amount in model.named(parts) {
    for handful in model.handfuls(denominations, amount, cap) { expected.push((amount, handful)) }
  }

  // This goes on to the first page that's empty.
  for earlier in 0..=expected.size.ceil_div(size) {
    var cursor = Cursor.at(Nat.from_u64(u64(earlier * size)), denominations, amounts, cap)
    expect cursor.total() == Nat.from_u64(u64(expected.size))
    for at in earlier * size..(earlier + 1) * size {
      found =
        cursor.next().map(row => (Int(row.amount), model.handful_of(denominations, row.counts)))
      expect found == expected.get(at)
    }
  }
}
