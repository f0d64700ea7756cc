// The range of amounts that a command is asked about.

// Both ends are included.
pub data Amounts { first: Size, last: Size } where first <= last

pub fn Amounts.size(self) -> Int {
  claim result == range_list(@first, @last + 1).size

  @last - @first + 1
}

// The first and the last of each run of consecutive amounts.
pub spec fn ends_of_runs(listed: [Int]) -> [(Int, Int)] {
  amount = listed.last() else return []
  earlier = ends_of_runs(listed[..listed.size - 1])
  if earlier.last() is some((first, last)) and last + 1 == amount {
    earlier[..earlier.size - 1] + [(first, amount)]
  } else {
    earlier + [(amount, amount)]
  }
}

// Joins each run of consecutive amounts into a range.
pub fn runs(listed: [Size]) -> List<Amounts> {
  claim result.flat_map(run => range_list(run.first, run.last + 1)) == listed
  claim result.map(run => (Int(run.first), Int(run.last))) == ends_of_runs(listed)

  // No two neighbors could have been joined.
  claim every at in 1..result.size { result[at - 1].last + 1 != result[at].first }

  var found = List<Amounts>()
  for at, amount in listed {
    invariant found.flat_map(run => range_list(run.first, run.last + 1)) == listed[..at]
    invariant found.map(run => (Int(run.first), Int(run.last))) == ends_of_runs(listed[..at])

    if found.last() is some(run) and run.last + 1 == amount {
      found[found.size - 1] = Amounts { first: run.first, last: amount }
    } else {
      found.push(Amounts { first: amount, last: amount })
    }
  }

  found
}

pub Amounts is Shown {
  fn text(self) -> Text {
    if @first == @last { "{@first}" } else { "{@first}..{@last}" }
  }
}

pub Amounts is FromText {
  misfit = "must be AMOUNT or FIRST..LAST in whole numbers from 0 to 2^56, with the lower one first"

  fn read(text: Str) -> Amounts? {
    (before, after) = text.cut_text("..")
    first = try Size.of(try before.parse_digits(10))
    last = try Size.of(try (after else before).parse_digits(10))
    if first <= last { Amounts { first, last } } else { none }
  }
}

// Any amount or range can be typed, with or without leading zeros, and means what it says.
pub proof fn reads_back(first: Size, last: Size, first_width: u32, last_width: u32) {
  claim Amounts.read("{first}") == Amounts { first, last: first }
  claim Amounts.read("{first}..{last}")
    == if first <= last { Amounts { first, last } } else { none }
  claim Amounts.read(first.zero_pad(first_width)) == Amounts { first, last: first }
  claim Amounts.read("{first.zero_pad(first_width)}..{last.zero_pad(last_width)}")
    == if first <= last { Amounts { first, last } } else { none }

  number_reads_back(first, 0)
  number_reads_back(last, 0)
  number_reads_back(first, first_width)
  number_reads_back(last, last_width)
}

expect Amounts.read("7") == Amounts { first: 7, last: 7 }
expect Amounts.read("0..20") == Amounts { first: 0, last: 20 }
expect Amounts.read(each("", "-1", "5..", "..5", "5..4", "1...3", "1-3", "1.5")) is none
