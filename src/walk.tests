import ./model { Parts }
import ./samples { parsed }

fn walked(written: Str) -> List<Series> {
  var walk = Walk.of(parsed<Amounts>(written))
  var found = List<Series>()
  while walk.next() is some(series) { found.push(series) }
  found
}

test "a walk gives the model's amounts, from marks or from the parts" (parts: Parts, more: Parts) {
  // An amount that's far above the others keeps them from being marked.
  far = each(List<Int>(), [1 << 56])
  written = ([model.written(parts), model.written(more)] + far.map(amount => "{amount}")).join(",")
  amounts = walked(written).flat_map(series => {
    List.filled_by(series.size(), at => series.range.first + at * series.step)
  })

  expect amounts == Set.of(model.named(parts) + model.named(more)).keys().sorted() + far
}

test "interleaved amounts are counted by their marks, in any unit" {
  unit = each(1, 7, 1 << 40)
  parts = [4, 6].map(step => "{10 * unit}..{40 * unit}/{step * unit}")
  expect size_of(parsed<Amounts>(parts.join(","))) == 11
}

test "a part is only broken where another falls inside it" {
  top = 1 << 56
  expect walked("0..{top}/2,5,1..3,10..{top}/2").map(series => "{series}")
    == ["0..0/2", "1..3", "4..4/2", "5", "6..{top}/2"]
}
