import ./samples { parsed }

fn offered(written: Str, values: [Int] = []) -> Text {
  candidates = parsed<Candidates>(written)
  supply = Supply.of(values.map(value => Denomination { value }))
  candidates.offered(supply).denominations.map(candidate => "{candidate}").join(" ")
}

test "a list has commas between its parts" {
  expect Candidates.read("7:1,2")?.parts
    == [:single(Denomination { value: 7, stock: 1 }), :single(Denomination { value: 2 })]
  expect Candidates.read(each("", ",", "2,", "2,,3", "2,0", "2 3")) is none
}

test "a list reads back as it's printed" (list: Candidates) {
  expect Candidates.read("{list}") == list
}

test "a range gives each of its values, with its stock" {
  expect offered("5..19/5:2,1..3,7") == "1 2 3 5:2 7 10:2 15:2"
}

test "a range is from 1 to 2^56, though a value by itself may be higher" {
  most = 1 << 56
  expect offered("{most - 1}..{most},{most + 1}") == "{most - 1} {most} {most + 1}"
  expect Part.read(each("0..5", "0..0", "5..4", "1..{most + 1}", "1..9/{most + 1}")) is none
}

test "a step needs a range, and a stock comes last" {
  text =
    each("10/5", "10/5:2", "1..9/0", "1..9:", "1..9:-1", "1..9:1:1", "1:2..9", "1..9:2/3", "1.5")
  expect Part.read(text) is none
}

test "only a value that's written by itself is refused for being a denomination" {
  expect offered("2..4,5..5,7", [3, 5]) == "2 3 4 5 7"
  expect offered("2..4,5..5,7", [3, 5, 7]) fails NotNew { value: 7 }
  expect offered("9,2..4,7:1", [3, 7, 9]) fails NotNew { value: 7 }
}

test "a value that two parts give is refused, even if it would be left out" {
  expect offered("1..3,3..5:1", [3]) fails RepeatedValue { value: 3 }
  expect offered("9,1..9/2,7") fails RepeatedValue { value: 7 }
}
