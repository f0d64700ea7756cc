import ./model { Parts }
import ./samples { parsed }

fn outside(list: Str, others: Str) -> Size? {
  lowest_outside(parsed<Amounts>(list), parsed<Amounts>(others))
}

test "the lowest amount outside another list is the model's" (parts: Parts, others: Parts) {
  // An amount that's far above the others keeps them from being marked.
  far = parsed<Amounts>("{model.written(others)}{each("", ",{1 << 56}")}")
  lowest = lowest_outside(model.amounts_of(parts), far)
  expect lowest.map(amount => Int(amount))
    == model.named(parts).filter(amount => not model.named(others).has(amount)).min()
}

test "an amount outside another list is found without going through all that are higher" {
  top = 1 << 56
  expect outside("1..{top}", "1..10") == 11
  expect outside("{top},2..{top}/4", "1..10") == 14
  expect outside("{top},2..{top}/4", "1..5,7..10") == 6
  expect outside("0..{top}/{top}", "0..10") == top
  expect outside("7..{top}/{top},1..12/3", "1..10") is none
  expect outside("0..{top}/6", "0..{top}/2,5") is none
  expect outside("0..{top}", "0..{top - 2},{top}") == top - 1
}
