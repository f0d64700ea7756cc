test "a denomination is a value, and may have a stock" {
  expect Denomination.read("5") == Denomination { value: 5 }
  expect Denomination.read("5:3") == Denomination { value: 5, stock: 3 }
  expect Denomination.read("5:0") == Denomination { value: 5, stock: 0 }
}

test "anything else isn't a denomination" {
  text = each("", "0", "-5", "+5", "0.5", "5:", ":3", "5:-1", "5:3:1", "9223372036854775808")
  expect Denomination.read(text) is none
}

test "a denomination reads back as it's printed" (denomination: Denomination) {
  expect Denomination.read("{denomination}") == denomination
}

test "a supply is sorted, and refuses a value that's listed twice" {
  two = Denomination { value: 2, stock: 1 }
  five = Denomination { value: 5 }
  expect Supply.of([five, two]).denominations == [two, five]
  expect Supply.of([two, five, Denomination { value: 2 }]) fails RepeatedValue { value: 2 }
}
