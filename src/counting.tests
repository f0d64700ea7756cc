import ./model { Picks, Small, SmallAmount }

fn count_of(denominations: [Denomination], amount: Size, cap: Quantity? = none) -> Text {
  "{Table.of(denominations, amount, cap).ways(amount, cap)}"
}

test "a dollar can be changed in 292 ways" {
  expect count_of([1, 5, 10, 25, 50].map(value => Denomination { value }), 100) == "292"
}

test "a count can outgrow 64 bits" {
  // This is the number of partitions of 500.
  expect count_of(List.filled_by(500, i => Denomination { value: i + 1 }), 500)
    == "2300165032574323995027"
}

test "the largest value and stock don't overflow" {
  most = Int.max_value()
  one = Denomination { value: 1, stock: most }
  expect count_of([one, Denomination { value: most, stock: each(3, most) }], 9) == "1"
}

test "counts match the model" (picks: Picks, amount: SmallAmount, cap: Small?) {
  denominations = model.denominations_of(picks)
  expect count_of(denominations, amount, cap) == "{model.handfuls(denominations, amount, cap).size}"
}
