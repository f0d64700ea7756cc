test "a cap is kept if it might rule something out, and otherwise dropped" {
  plenty = [Denomination { value: 2 }, Denomination { value: 5 }]
  expect binding(plenty, 21, 9) == 9
  expect binding(plenty, 21, 10) is none

  few = [Denomination { value: 2, stock: 1 }, Denomination { value: 5, stock: 2 }]
  expect binding(few, 21, 2) == 2
  expect binding(few, 21, 3) is none
}
