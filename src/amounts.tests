import ./model { Parts }
import ./samples { parsed }
import ./walk { list_of, size_of }

test "parts may come in any order, and may overlap" {
  expect list_of(parsed<Amounts>("9,1..10/4,5")) == [1, 5, 9]
  expect list_of(parsed<Amounts>("2..6/2,1..5/2,3..4,0")) == [0, 1, 2, 3, 4, 5, 6]
}

test "a list is refused if any part is bad" {
  expect Amounts.read(each("", ",", "2,", ",2", "2,,3", "2, 3", "2,4..3", "2,10/5", "2:1")) is none
}

test "an end that the step never reaches costs nothing" {
  expect list_of(parsed<Amounts>("7,3..{1 << 56}/{1 << 56}")) == [3, 7]
}

test "amounts are counted without going through them" {
  expect size_of(parsed<Amounts>("0..{1 << 56}/2,5,1..3")) == (1 << 55) + 4
}

test "the amounts are the model's" (parts: Parts) {
  amounts = model.amounts_of(parts)
  expect list_of(amounts).map(amount => Int(amount)) == model.named(parts)
  expect size_of(amounts) == model.named(parts).size
  expect model.named(parts).last() == amounts.highest()
}

test "the amounts in a unit are the model's multiples of it" (parts: Parts) {
  for unit in 1..=27 {
    found = model.amounts_of(parts).in_units(unit).map(list_of) else List<Size>()
    expect found.map(units => units * unit)
      == model.named(parts).filter(amount => amount % unit == 0)
  }
}

test "a list reads back as it's printed" (amounts: Amounts) {
  expect Amounts.read("{amounts}") == amounts
}
