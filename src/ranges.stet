// Ranges of whole numbers, and how they're written on the command line.
part proofs/ranges

// Both ends are included.
pub data Range { first: Size, last: Size } where first <= last

// The first and the last of each run of consecutive amounts.
pub spec fn ends_of_runs(listed: [Int]) -> [(Int, Int)] {
  amount = listed.last() else return []
  earlier = ends_of_runs(listed[..listed.size - 1])
  if earlier.last() is some((first, last)) and last + 1 == amount {
    earlier[..earlier.size - 1] + [(first, amount)]
  } else {
    earlier + [(amount, amount)]
  }
}

// A list of numbers, with each run of consecutive ones joined into a range.
pub type Runs { pub readonly ranges: List<Range> }
  claim @ranges.map(run => (Int(run.first), Int(run.last))) == ends_of_runs(@numbers())

  // No two neighbors could have been joined.
  claim every at in 1..@ranges.size { @ranges[at - 1].last + 1 != @ranges[at].first }

pub spec fn Runs.numbers(self) -> [Int] {
  @ranges.flat_map(run => range_list(run.first, run.last + 1))
}

pub fn Runs.new() -> Runs {
  claim result.numbers().is_empty()

  Runs { ranges: [] }
}

pub fn Runs.reserve(edit self, more: Size) {
  claim @ranges == (old self).ranges

  @ranges.reserve(more)
}

pub fn Runs.add(edit self, range: Range) {
  claim @numbers() == (old self).numbers() + range_list(range.first, range.last + 1)

  proof ends_after_range(@numbers(), range.first, range.last)
  if @ranges.last() is some(run) and run.last + 1 == range.first {
    @ranges[@ranges.size - 1] = Range { first: run.first, last: range.last }
  } else {
    @ranges.push(range)
  }
}

pub fn Runs.size(self) -> i128 {
  claim result == @numbers().size

  @ranges.sum(run => i128(run.last - run.first + 1))
}

pub Range is Shown {
  fn text(self) -> Text {
    if @first == @last { "{@first}" } else { "{@first}..{@last}" }
  }
}

pub Range is FromText {
  fn read(text: Str) -> Range? {
    (before, after) = text.cut_text("..")
    first = try Size.of(try before.parse_digits(10))
    last = try Size.of(try (after else before).parse_digits(10))
    if first <= last { Range { first, last } } else { none }
  }
}

// Any amount or range can be typed, with or without leading zeros, and means what it says.
pub proof fn reads_back(first: Size, last: Size, first_width: u32, last_width: u32) {
  claim Range.read("{first}") == Range { first, last: first }
  claim Range.read("{first}..{last}") == if first <= last { Range { first, last } } else { none }
  claim Range.read(first.zero_pad(first_width)) == Range { first, last: first }
  claim Range.read("{first.zero_pad(first_width)}..{last.zero_pad(last_width)}")
    == if first <= last { Range { first, last } } else { none }

  number_reads_back(first, 0)
  number_reads_back(last, 0)
  number_reads_back(first, first_width)
  number_reads_back(last, last_width)
}

expect Range.read("7") == Range { first: 7, last: 7 }
expect Range.read("0..20") == Range { first: 0, last: 20 }
expect Range.read(each("", "-1", "5..", "..5", "5..4", "1...3", "1-3", "1.5")) is none
