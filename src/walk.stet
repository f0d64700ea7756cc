// Goes through some amounts from the lowest up, a series at a time. What that costs depends on how
// their parts interleave, and not on how high they are.
part proofs/walk

import ./amounts { Amounts, all_are_below, end_after, none_between, series_begins, series_goes_on }
import ./marking { is_quicker_to_mark, marks_of }
import ./ranges { Range }
import ./series { Series, Step }

type Source =
  | parts(Heap<Series>)            // what's left of each part
  | marks(List<Bool>, unit: Step)  // whether each multiple of the unit is an amount

pub type Walk {
  pub readonly amounts: ProofOnly<Amounts>,
  pub readonly passed: Int,  // The amounts below this have been given.
  source: Source,
}
  claim 0 <= @passed <= (1 << 56) + 1
  claim match @source {
    :parts(parts) => hold_the_rest(parts.items(), @amounts, @passed)
    :marks(marks, unit) => are_marks_of(marks, unit, @amounts)
  }

fn starts_lower(a: Series, b: Series) -> Bool { a.range.first < b.range.first }

spec fn hold(parts: [Series], amount: Int) -> Bool {
  any part in parts { part.has(amount) }
}

spec fn hold_the_rest(parts: [Series], amounts: Amounts, passed: Int) -> Bool {
  is_heap(parts, starts_lower) and every amount: Int {
    (amount >= passed and amounts.has(amount)) == hold(parts, amount)
  }
}

spec fn is_marked(marks: [Bool], unit: Step, amount: Int) -> Bool {
  amount >= 0 and amount % unit == 0 and amount / unit < marks.size and marks[amount / unit]
}

spec fn are_marks_of(marks: [Bool], unit: Step, amounts: Amounts) -> Bool {
  (marks.size - 1) * unit <= 1 << 56
    and every amount: Int { amounts.has(amount) == is_marked(marks, unit, amount) }
}

// This falls with each series that's given.
pub spec fn Walk.room(self) -> Int {
  claim result >= 0

  (1 << 56) + 1 - @passed
}

// Chooses between merging the parts and marking their amounts.
pub fn Walk.of(amounts: Amounts) -> Walk {
  claim result.amounts == amounts and result.passed == 0
  claim terminates

  unit = own_unit(amounts)
  source = if is_quicker_to_mark(amounts, amounts.highest() / unit)
      and amounts.in_units(unit) is some(reduced) {
    Source.marks(marks_of(reduced), unit)
  } else {
    Source.parts(Heap.of(amounts.trimmed(), starts_lower))
  }

  Walk { amounts: proof_only(amounts), passed: 0, source }
}

// Returns the largest number that each amount is a multiple of, or 1 if the only amount is 0.
fn own_unit(amounts: Amounts) -> Step {
  claim every amount: Int {
    if amounts.has(amount) { amount % result == 0 }
  }

  var unit: Size = 0
  for at, part in amounts.parts {
    // The amounts of the parts so far are multiples of it.
    invariant every done in 0..at { all_are_multiples(amounts.parts[done], unit) }

    spec before = unit
    unit = unit.gcd(part.range.first)
    spec between = unit
    if part.size() > 1 { unit = unit.gcd(part.step) }
    prove every done in 0..at + 1 { all_are_multiples(amounts.parts[done], unit) } by {
      if done < at { stay_multiples(amounts.parts[done], before, between) }
    }
  }

  max(unit, 1)
}

// Returns the lowest amount that's left, with some of those that follow it.
pub fn Walk.next(edit self) -> Series? {
  claim @amounts == (old self).amounts
  claim if result is some(series) {
    @amounts.go_on_as((old self).passed, series) and @passed == series.range.last + 1
  } else {
    @passed == (old self).passed and @amounts.highest() < @passed
  }

  claim terminates

  series = try match edit @source {
    :parts(parts) => take_lowest(edit parts)
    :marks(marks, unit) => next_run(marks, unit, @passed)
  }

  prove series.has(series.range.first)
  @passed = series.range.last + 1
  series
}

fn take_lowest(edit parts: Heap<Series>) -> Series? {
  proved require is_heap(parts.items(), starts_lower)
  claim is_heap(parts.items(), starts_lower)
  claim every amount: Int {
    hold((old parts).items(), amount)
      == (hold(parts.items(), amount) or (result is some(series) and series.has(amount)))
  }

  claim every part in parts.items() {
    result is some(series) and part.range.first > series.range.last
  }

  claim terminates

  lowest = try parts.pop(starts_lower)

  // A part with a step has to stop where another may fall between its amounts.
  Range { first, last: end } = lowest.range
  last = if lowest.step > 1 and parts.peek() is some(next) {
    (next.range.first - 1).clamp(first, end)
  } else {
    end
  }

  drop_up_to(edit parts, last)
  put_back(edit parts, lowest, last)
  Series { range: Range { first, last }, step: lowest.step }
}

// Leaves out the amounts up to `limit`.
fn drop_up_to(edit parts: Heap<Series>, limit: Size) {
  proved require is_heap(parts.items(), starts_lower)
  claim is_heap(parts.items(), starts_lower)
  claim every amount: Int {
    hold(parts.items(), amount) == (amount > limit and hold((old parts).items(), amount))
  }

  claim every part in parts.items() { part.range.first > limit }
  claim terminates

  while parts.peek() is some(next) and next.range.first <= limit {
    invariant every amount: Int {
      if amount > limit {
        hold(parts.items(), amount) == hold((old parts).items(), amount)
      }
    }

    decreases parts.items().count(part => part.range.first <= limit)

    lowest = parts.pop(starts_lower) else panic("it was just seen")
    put_back(edit parts, lowest, limit)
  }
}

// Adds what the part has above `limit`.
fn put_back(edit parts: Heap<Series>, part: Series, limit: Size) {
  proved require is_heap(parts.items(), starts_lower)
  claim is_heap(parts.items(), starts_lower)
  claim every amount: Int {
    hold(parts.items(), amount)
      == (hold((old parts).items(), amount) or (amount > limit and part.has(amount)))
  }

  claim parts.items().count(other => other.range.first <= limit)
    == (old parts).items().count(other => other.range.first <= limit)

  if part.above(limit) is some(rest) { parts.push(rest, starts_lower) }
}

fn next_run(marks: [Bool], unit: Step, passed: Int) -> Series? {
  proved require passed >= 0, (marks.size - 1) * unit <= 1 << 56
  claim if result is some(series) {
    passed <= series.range.first and every amount in passed..series.range.last + 1 {
      series.has(amount) == is_marked(marks, unit, amount)
    }
  } else {
    every amount: Int { amount < passed or not is_marked(marks, unit, amount) }
  }

  claim terminates

  var first = passed.ceil_div(unit)
  while first < marks.size and not marks[first] { first += 1 }
  if first >= marks.size { return none }

  var last = first
  while last + 1 < marks.size and marks[last + 1] { last += 1 }
  Series { range: Range { first: first * unit, last: last * unit }, step: unit }
}

pub fn size_of(amounts: Amounts) -> Int {
  claim result == amounts.listed().size
  claim terminates

  var walk = Walk.of(amounts), size = 0

  // Counting the marks is several times as fast as walking through their runs.
  if walk.source is :marks(marks, unit) {
    first = amounts.lowest() / unit
    proof marks_are_counted(amounts, marks, unit, first, marks.size)
    proof all_are_below(amounts, marks.size * unit)
    return marks[first..].count(is_asked => is_asked)
  }

  loop {
    invariant size == amounts.below(walk.passed).size and size <= walk.passed
    decreases walk.room()

    spec start = walk.passed
    series = walk.next() else break
    proof series_is_counted(amounts, start, series, series.size())
    size += series.size()
  }

  size
}

pub fn list_of(amounts: Amounts) -> List<Size> {
  claim result == amounts.listed()
  claim terminates

  // They share one block of memory, so that far too many are refused at once.
  var found = List<Size>()
  found.reserve(size_of(amounts))
  var walk = Walk.of(amounts)
  loop {
    decreases walk.room()

    spec start = walk.passed
    series = walk.next() else break
    proof series_begins(amounts, start, series)
    for at in 0..series.size() {
      invariant found == amounts.below(end_after(series, at))

      proof series_goes_on(amounts, start, series, at)
      found.push(series.range.first + at * series.step)
    }
  }

  proof all_are_below(amounts, walk.passed)
  found
}
