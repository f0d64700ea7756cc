// A range with a step, which is what each part of a list of amounts is.
import ./congruence
import ./ranges { Range }
import ./supply { Value }

pub type Step = Size where it >= 1

pub data Series { range: Range, step: Step = 1 }

// It starts at the range's first number, and never passes its last.
pub spec fn Series.has(self, number: Int) -> Bool {
  @range.first <= number <= @range.last and (number - @range.first) % @step == 0
}

pub fn Series.size(self) -> Int { (@range.last - @range.first) / @step + 1 }

// This is below the range's last number if the step passes over that.
pub fn Series.highest(self) -> Size {
  claim @has(result)
  claim every number: Int {
    if @has(number) { number <= result }
  }

  @range.last - (@range.last - @range.first) % @step
}

// Leaves out the numbers above `limit`. It's none if that's all of them.
pub fn Series.up_to(self, limit: Size) -> Series? {
  claim every number: Int {
    (result is some(kept) and kept.has(number)) == (@has(number) and number <= limit)
  }

  if @range.first > limit { return none }
  Series { range: Range { first: @range.first, last: min(@range.last, limit) }, step: @step }
}

// Keeps just the numbers above `limit`. It's none if there aren't any.
pub fn Series.above(self, limit: Size) -> Series? {
  claim every number: Int {
    (result is some(kept) and kept.has(number)) == (@has(number) and number > limit)
  }

  claim if result is some(kept) { kept.range.first > limit and kept.range.last == @range.last }

  kept = @up_to(limit) else return self
  first = kept.highest() + @step
  if first > @range.last { return none }
  Series { range: Range { first, last: @range.last }, step: @step }
}

// Leaves out the numbers that `earlier` has, if the two keep in step. It's none if that's all of
// them.
pub fn Series.beyond(self, earlier: Series) -> Series? {
  claim every number: Int {
    (@has(number) or earlier.has(number))
      == (earlier.has(number) or (result is some(rest) and rest.has(number)))
  }

  offset = @range.first - earlier.range.first
  if @step != earlier.step or offset < 0 or offset % @step != 0 { return self }
  first = max(@range.first, earlier.highest() + @step)
  if first > @range.last { return none }
  Series { range: Range { first, last: @range.last }, step: @step }
}

// Keeps just the multiples of `unit`, and divides them by it. It's none if there aren't any.
pub fn Series.in_units(self, unit: Value) -> Series? {
  claim every units: Int {
    (result is some(kept) and kept.has(units)) == @has(units * unit)
  }

  cycle = try congruence.solve(unit, @range.first, @step)
  lowest = @range.first.ceil_div(unit)
  first = lowest + (cycle.phase - lowest).floor_mod(cycle.period)
  last = @range.last / unit
  if first > last { return none }
  Series { range: Range { first, last }, step: cycle.period }
}

pub Series is Shown {
  fn text(self) -> Text {
    if @step == 1 { "{@range}" } else { "{@range.first}..{@range.last}/{@step}" }
  }
}

pub Series is FromText {
  misfit = "must be AMOUNT, FIRST..LAST or FIRST..LAST/STEP in whole numbers up to 2^56, with the lower end first and a step of 1 or more"

  fn read(text: Str) -> Series? {
    (ends, after) = text.cut('/')
    range = try Range.read(ends)
    step = after else return Series { range }
    if not ends.has('.') { return none }
    Series { range, step: try Step.of(try step.parse_digits(10)) }
  }
}

// Any amount or range can be typed, with or without a step, and means what it says.
pub proof fn reads_back(first: Size, last: Size, step: Step, widths: [u32; 3]) {
  require first <= last

  spec range = Range { first, last }
  claim Series.read(first.zero_pad(widths[0])) == Series { range: Range { first, last: first } }
  claim Series.read("{first.zero_pad(widths[0])}..{last.zero_pad(widths[1])}") == Series { range }
  claim Series.read(
    "{first.zero_pad(widths[0])}..{last.zero_pad(widths[1])}/{step.zero_pad(widths[2])}"
  ) == Series { range, step }

  ranges.reads_back(first, last, widths[0], widths[1])
  number_reads_back(first, widths[0])
  number_reads_back(last, widths[1])
  number_reads_back(step, widths[2])
}
