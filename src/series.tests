import ./samples { parsed }

test "a range may have a step" {
  expect Series.read("87") == Series { range: Range { first: 87, last: 87 } }
  expect Series.read("1..100") == Series { range: Range { first: 1, last: 100 } }
  expect Series.read("0..9/04") == Series { range: Range { first: 0, last: 9 }, step: 4 }
  expect Series.read("5..5/{1 << 56}")
    == Series { range: Range { first: 5, last: 5 }, step: 1 << 56 }
}

test "a step needs a range, and is a whole number from 1 to 2^56" {
  expect Series.read(each("10/5", "10/1", "/5", "9..1/2", "1../2", "1/2..9")) is none
  expect Series.read("1..9/{each("", "0", "-1", "+1", "1.5", "2/2", " 2", "{(1 << 56) + 1}")}")
    is none
}

test "a series never passes its last number" {
  expect parsed<Series>("1..10/4").highest() == 9 and parsed<Series>("1..10/4").size() == 3
  expect parsed<Series>("1..9/4").highest() == 9 and parsed<Series>("1..9/4").size() == 3
  expect parsed<Series>("1..{1 << 56}/{1 << 56}").highest() == 1
  expect parsed<Series>("0..{1 << 56}").size() == (1 << 56) + 1
}

test "an overlap is left out only if the two keep in step" {
  earlier = parsed<Series>("1..10/4")
  expect parsed<Series>("5..20/4").beyond(earlier) == parsed<Series>("13..20/4")
  expect parsed<Series>("5..12/4").beyond(earlier) is none

  apart = parsed<Series>(each("6..20/4", "5..20/2", "17..30/4"))
  expect apart.beyond(earlier) == apart
}

test "the multiples of a unit are found without going through the series" {
  top = 1 << 56
  expect parsed<Series>("1..{top}/2").in_units(1 << 30) is none
  expect parsed<Series>("1..{top}").in_units(1 << 50) == parsed<Series>("1..64")
  expect parsed<Series>("0..{top}/3").in_units(Int.max_value()) == parsed<Series>("0..0/3")

  // 10^9 is 7 short of a multiple of the step.
  expect parsed<Series>("{1_000_000_007 - 35}..{top}/1000000007").in_units(1_000_000_000)
    == parsed<Series>("5..{top / 1_000_000_000}/1000000007")
}

test "a series reads back as it's printed" (series: Series) {
  expect Series.read("{series}") == series
}
