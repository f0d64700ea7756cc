import ./samples { parsed }

fn reduced(values: [Int], amounts: Str, candidates: [Int] = []) -> Reduced {
  Reduced.of(
    values.map(value => Denomination { value, stock: 3 }),
    parsed<Amounts>(amounts),
    none,
    candidates.map(value => Denomination { value }),
  )
}

test "the unit is the largest that the denominations and candidates share" {
  expect reduced([1000, 2500], "1").divided
    == [Denomination { value: 2, stock: 3 }, Denomination { value: 5, stock: 3 }]
  expect reduced([1000, 2500], "1", [750, 5000]).unit == 250
  expect reduced([Int.max_value()], "1").unit == Int.max_value()
}

test "a table goes only as far as the highest multiple that's asked about" {
  expect reduced([1000], "5000,{(1 << 56) - 1}").highest == 5
  expect reduced([1000], "1..999,1001..{1 << 56}/2").highest == 0
}

test "only a multiple of the unit has a place in a table" {
  question = reduced([1000, 2500], "0..5000/250")
  expect question.to_units(0) == 0 and question.to_units(5000) == 10
  expect question.to_units(750) is none
}
