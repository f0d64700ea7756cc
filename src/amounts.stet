// Defines the amounts that a command is asked about. walk.stet goes through them.
part proofs/amounts

import ./lists
import ./series { Series }
import ./supply { Value }

// The parts are kept as they were written, so they may be in any order, and may overlap.
pub data Amounts { parts: List<Series> } where parts.size > 0

pub spec fn Amounts.has(self, amount: Int) -> Bool {
  any part in @parts { part.has(amount) }
}

// The amounts that are less than `end`, from the lowest up.
pub spec fn Amounts.below(self, end: Int) -> [Int] {
  decreases max(0, end)

  claim every amount: Int { result.has(amount) == (amount < end and @has(amount)) }
  claim result.strictly_sorted((a, b) => a < b)

  if end <= 0 { return [] }
  @below(end - 1) + if @has(end - 1) { [end - 1] } else { [] }
}

// Every answer is defined by this list, and not by the parts.
pub spec fn Amounts.listed(self) -> [Int] {
  // It has each amount that was asked about exactly once, and no other.
  claim every amount: Int { result.has(amount) == @has(amount) }
  claim result.strictly_sorted((a, b) => a < b)

  @below(@highest() + 1)
}

// Two ways of writing the same amounts give the same list, and so the same answers.
pub proof fn spelling_is_ignored(a: Amounts, b: Amounts) {
  require every amount: Int { a.has(amount) == b.has(amount) }
  claim a.listed() == b.listed()
}

pub fn Amounts.lowest(self) -> Size {
  claim @has(result)
  claim every amount: Int {
    if @has(amount) { result <= amount }
  }

  claim @below(result).is_empty()

  var lowest = @parts[0].range.first
  for part in @parts { lowest = min(lowest, part.range.first) }
  lowest
}

pub fn Amounts.highest(self) -> Size {
  claim @has(result)
  claim every amount: Int {
    if @has(amount) { amount <= result }
  }

  var highest = @parts[0].highest()
  for part in @parts { highest = max(highest, part.highest()) }
  highest
}

// Returns the parts without the overlaps of those that keep in step, so that an overlap isn't gone
// through again for each of them.
pub fn Amounts.trimmed(self) -> List<Series> {
  claim every amount: Int {
    @has(amount) == any part in result { part.has(amount) }
  }

  parts = @parts.sorted_by(part => (part.step, part.range.first % part.step, part.range.first))
  var kept = List<Series>(), previous: Series? = none
  for at, part in parts {
    // Just the amounts of the parts so far are kept, and `previous` is one of those parts.
    invariant every amount: Int {
      (any rest in kept { rest.has(amount) }) == any done in 0..at { parts[done].has(amount) }
    }

    invariant if previous is some(earlier) {
      any done in 0..at { parts[done] == earlier }
    }

    rest = (if previous is some(earlier) { part.beyond(earlier) } else { part }) else continue
    kept.push(rest)
    previous = part
  }

  kept
}

// Leaves out the amounts above `limit`. It's none if that's all of them.
pub fn Amounts.up_to(self, limit: Size) -> Amounts? {
  claim every amount: Int {
    (result is some(kept) and kept.has(amount)) == (@has(amount) and amount <= limit)
  }

  parts = @parts.filter_map(part => part.up_to(limit))
  if parts.is_empty() { none } else { Amounts { parts } }
}

// Keeps just the multiples of `unit`, and divides them by it. It's none if there aren't any.
pub fn Amounts.in_units(self, unit: Value) -> Amounts? {
  claim every units: Int {
    (result is some(kept) and kept.has(units)) == @has(units * unit)
  }

  parts = @parts.filter_map(part => part.in_units(unit))
  if parts.is_empty() { none } else { Amounts { parts } }
}

pub Amounts is Shown {
  fn text(self) -> Text { lists.write(@parts) }
}

pub Amounts is FromText {
  misfit = "must be amounts or ranges with commas between them, such as 87,1..20,100..500/50"

  fn read(text: Str) -> Amounts? {
    claim result?.parts == if lists.read<Series>(text) returns parts { parts } else { none }

    Amounts { parts: lists.read<Series>(text) catch _ { return none } }
  }
}
