// The amounts that a command is asked about.
part proofs/amounts

import ./lists
import ./series { Series, Step }
import ./supply { Value }
import ./walk { Walk }

// The parts are kept as they were written, so they may be in any order, and may overlap.
pub data Amounts { parts: List<Series> } where parts.size > 0

pub spec fn Amounts.has(self, amount: Int) -> Bool {
  any part in @parts { part.has(amount) }
}

// The amounts that are less than `end`, from the lowest up.
pub spec fn Amounts.below(self, end: Int) -> [Int] {
  decreases max(0, end)

  claim every amount: Int { result.has(amount) == (amount < end and @has(amount)) }
  claim result.strictly_sorted((a, b) => a < b)

  if end <= 0 { return [] }
  @below(end - 1) + if @has(end - 1) { [end - 1] } else { [] }
}

// Every answer is defined by this list, and not by the parts.
pub spec fn Amounts.listed(self) -> [Int] {
  // It has each amount that was asked about exactly once, and no other.
  claim every amount: Int { result.has(amount) == @has(amount) }
  claim result.strictly_sorted((a, b) => a < b)

  @below(@highest() + 1)
}

// Two ways of writing the same amounts give the same list, and so the same answers.
pub proof fn spelling_is_ignored(a: Amounts, b: Amounts) {
  require every amount: Int { a.has(amount) == b.has(amount) }
  claim a.listed() == b.listed()
}

pub fn Amounts.lowest(self) -> Size {
  claim @has(result)
  claim every amount: Int {
    if @has(amount) { result <= amount }
  }

  claim @below(result).is_empty()

  var lowest = @parts[0].range.first
  for part in @parts { lowest = min(lowest, part.range.first) }
  lowest
}

pub fn Amounts.highest(self) -> Size {
  claim @has(result)
  claim every amount: Int {
    if @has(amount) { amount <= result }
  }

  var highest = @parts[0].highest()
  for part in @parts { highest = max(highest, part.highest()) }
  highest
}

// Returns the largest number that each amount is a multiple of, or 1 if the only amount is 0.
pub fn Amounts.own_unit(self) -> Step {
  claim every amount: Int {
    if @has(amount) { amount % result == 0 }
  }

  var unit: Size = 0
  for at, part in @parts {
    // The amounts of the parts so far are multiples of it.
    invariant every done in 0..at { all_are_multiples(@parts[done], unit) }

    spec before = unit
    unit = unit.gcd(part.range.first)
    spec between = unit
    if part.size() > 1 { unit = unit.gcd(part.step) }
    prove every done in 0..at + 1 { all_are_multiples(@parts[done], unit) } by {
      if done < at { stay_multiples(@parts[done], before, between) }
    }
  }

  max(unit, 1)
}

// Returns the parts without the overlaps of those that keep in step, so that an overlap isn't gone
// through again for each of them.
pub fn Amounts.trimmed(self) -> List<Series> {
  claim every amount: Int {
    @has(amount) == any part in result { part.has(amount) }
  }

  parts = @parts.sorted_by(part => (part.step, part.range.first % part.step, part.range.first))
  var kept = List<Series>(), previous: Series? = none
  for at, part in parts {
    // Just the amounts of the parts so far are kept, and `previous` is one of those parts.
    invariant every amount: Int {
      (any rest in kept { rest.has(amount) }) == any done in 0..at { parts[done].has(amount) }
    }

    invariant if previous is some(earlier) {
      any done in 0..at { parts[done] == earlier }
    }

    rest = (if previous is some(earlier) { part.beyond(earlier) } else { part }) else continue
    kept.push(rest)
    previous = part
  }

  kept
}

// Parts with a step may take turns at each amount. This guesses whether they do that so often that
// marking this many numbers is quicker than merging them.
pub fn Amounts.is_quicker_to_mark(self, numbers: Size) -> Bool {
  marks_per_turn = 64
  sizes = @trimmed().filter(part => part.step > 1).map(part => part.size())
  turns = sizes.sum(size => i128(size)) - (sizes.max() else 0)
  turns * marks_per_turn > numbers
}

// Says whether each number from 0 to the highest amount is asked about.
//
// This fills a byte for each, so call it after making the tables. Then a question that's far too
// large is still refused at once.
pub fn Amounts.marks(self) -> List<Bool> {
  claim result.size == @highest() + 1
  claim every amount, is_asked in result { is_asked == @has(amount) }

  parts = @trimmed()
  var marks = List.filled(@highest() + 1, false)
  for at, part in parts {
    invariant every amount, is_asked in marks {
      is_asked == any done in 0..at { parts[done].has(amount) }
    }

    mark(edit marks, part)
  }

  marks
}

fn mark(edit marks: [Bool], part: Series) {
  proved require part.highest() < marks.size
  claim every amount, is_asked in marks { is_asked == ((old marks)[amount] or part.has(amount)) }

  // Filling is several times as fast as the loop.
  if part.step == 1 {
    return marks[part.range.first..part.range.last + 1].fill(true)
  }

  var next: Int = part.range.first
  while next <= part.range.last {
    invariant next >= part.range.first and (next - part.range.first) % part.step == 0

    // The part's amounts below `next` are marked, and nothing else has changed.
    invariant every amount, is_asked in marks {
      is_asked == ((old marks)[amount] or (amount < next and part.has(amount)))
    }

    marks[next] = true
    next += part.step
  }
}

pub fn Amounts.size(self) -> Int {
  claim result == @listed().size
  claim terminates

  // This is several times as fast as a walk through the marks.
  if @is_quicker_to_mark(@highest()) {
    marks = @marks()
    proof marks_are_counted(self, marks, @lowest(), marks.size)
    return marks[@lowest()..].count(is_asked => is_asked)
  }

  var walk = Walk.of(self), size = 0
  loop {
    invariant walk.amounts == self and size == @below(walk.passed).size and size <= walk.passed
    decreases walk.room()

    spec start = walk.passed
    series = walk.next() else break
    proof series_is_counted(self, start, series, series.size())
    size += series.size()
  }

  proof all_are_below(self, walk.passed)
  size
}

pub fn Amounts.list(self) -> List<Size> {
  claim result == @listed()
  claim terminates

  // They share one block of memory, so that far too many are refused at once.
  var found = List<Size>()
  found.reserve(@size())
  var walk = Walk.of(self)
  loop {
    decreases walk.room()

    spec start = walk.passed
    series = walk.next() else break
    proof series_begins(self, start, series)
    for at in 0..series.size() {
      invariant found == @below(end_after(series, at))

      proof series_goes_on(self, start, series, at)
      found.push(series.range.first + at * series.step)
    }
  }

  proof all_are_below(self, walk.passed)
  found
}

// Leaves out the amounts above `limit`. It's none if that's all of them.
pub fn Amounts.up_to(self, limit: Size) -> Amounts? {
  claim every amount: Int {
    (result is some(kept) and kept.has(amount)) == (@has(amount) and amount <= limit)
  }

  parts = @parts.filter_map(part => part.up_to(limit))
  if parts.is_empty() { none } else { Amounts { parts } }
}

// Keeps just the multiples of `unit`, and divides them by it. It's none if there aren't any.
pub fn Amounts.in_units(self, unit: Value) -> Amounts? {
  claim every units: Int {
    (result is some(kept) and kept.has(units)) == @has(units * unit)
  }

  parts = @parts.filter_map(part => part.in_units(unit))
  if parts.is_empty() { none } else { Amounts { parts } }
}

pub Amounts is Shown {
  fn text(self) -> Text { lists.write(@parts) }
}

pub Amounts is FromText {
  misfit = "must be amounts or ranges with commas between them, such as 87,1..20,100..500/50"

  fn read(text: Str) -> Amounts? {
    claim result?.parts == if lists.read<Series>(text) returns parts { parts } else { none }

    Amounts { parts: lists.read<Series>(text) catch _ { return none } }
  }
}
