// Ranges of whole numbers, and how they're written on the command line.

// Both ends are included.
pub data Range { first: Size, last: Size } where first <= last

pub Range is Shown {
  fn text(self) -> Text {
    if @first == @last { "{@first}" } else { "{@first}..{@last}" }
  }
}

pub Range is FromText {
  fn read(text: Str) -> Range? {
    (before, after) = text.cut_text("..")
    first = try Size.of(try before.parse_digits(10))
    last = try Size.of(try (after else before).parse_digits(10))
    if first <= last { Range { first, last } } else { none }
  }
}

// Any amount or range can be typed, with or without leading zeros, and means what it says.
pub proof fn reads_back(first: Size, last: Size, first_width: u32, last_width: u32) {
  claim Range.read("{first}") == Range { first, last: first }
  claim Range.read("{first}..{last}") == if first <= last { Range { first, last } } else { none }
  claim Range.read(first.zero_pad(first_width)) == Range { first, last: first }
  claim Range.read("{first.zero_pad(first_width)}..{last.zero_pad(last_width)}")
    == if first <= last { Range { first, last } } else { none }

  number_reads_back(first, 0)
  number_reads_back(last, 0)
  number_reads_back(first, first_width)
  number_reads_back(last, last_width)
}

expect Range.read("7") == Range { first: 7, last: 7 }
expect Range.read("0..20") == Range { first: 0, last: 20 }
expect Range.read(each("", "-1", "5..", "..5", "5..4", "1...3", "1-3", "1.5")) is none
