// Reads the combinations for some amounts one at a time, from any position in their list.
part proofs/paging

import big { Nat }
import system
import ./amounts { Amounts, all_are_below }
import ./caps
import ./combinations { comes_before, is_combination, listing, worth }
import ./marking { marks_of }
import ./ranking { Index }
import ./supply { Denomination, Quantity }
import ./units { Reduced, listing_in_units }

pub type PageSize = Int where it >= 1

pub data PageNumber { number: Nat } where not number.is_zero()

pub PageNumber is Shown {
  fn text(self) -> Text { "{@number}" }
}

pub PageNumber is FromText {
  misfit = "must be a whole number, 1 or more"

  fn read(text: Str) -> PageNumber? {
    number = try Nat.parse_decimal(text, system.no_limit)
    if number.is_zero() { none } else { PageNumber { number } }
  }
}

pub data Row { amount: Size, counts: List<Int> }

// The listings for the amounts, one after another.
pub spec fn listings(denominations: [Denomination], amounts: [Int], cap: Int?) -> [[Int]] {
  decreases amounts.size

  // Each one is a combination for one of the amounts.
  claim every counts in result {
    counts.size == denominations.size and amounts.has(worth(denominations, counts))
  } by {
    if amounts.last() is some(last) { combinations.listing_has(denominations, last, cap, counts) }
  }

  amount = amounts.last() else return []
  listings(denominations, amounts[..amounts.size - 1], cap) + listing(denominations, amount, cap)
}

pub proof fn listings_are_exact(
  denominations: [Denomination],
  amounts: [Int],
  cap: Int?,
  counts: [Int],
) {
  require amounts.strictly_sorted((a, b) => a < b)
  decreases amounts.size

  spec all = listings(denominations, amounts, cap)

  // They have every combination for one of the amounts, and nothing else.
  claim all.has(counts)
    == any amount in amounts { is_combination(denominations, amount, cap, counts) }

  // Lower amounts come first, each amount's are in order, and none appears twice.
  claim every j in 0..all.size {
    every i in 0..j {
      is_listed_before(denominations, all[i], all[j]) and all[i] != all[j]
    }
  }

  if amounts.last() is some(last) {
    listings_are_exact(denominations, amounts[..amounts.size - 1], cap, counts)
    combinations.listing_is_exact(denominations, last, cap, counts)
    prove every other in listing(denominations, last, cap) {
      is_combination(denominations, last, cap, other)
    } by {
      combinations.listing_has(denominations, last, cap, other)
    }
  }
}

pub spec fn is_listed_before(denominations: [Denomination], a: [Int], b: [Int]) -> Bool {
  require a.size == denominations.size, b.size == denominations.size

  worth(denominations, a) < worth(denominations, b)
    or (worth(denominations, a) == worth(denominations, b) and comes_before(a, b))
}

// A place in the list. It holds no rows, so a page of any size takes the same memory.
pub type Cursor {
  pub readonly question: Reduced,
  pub readonly position: Nat,  // how many combinations come before the next one
  index: Index,
  marks: List<Bool>,  // whether each multiple of the unit is asked about, up to the last that is
  marks_passed: Int,  // The next combination is for this mark's amount, or for a later one.
  // How many combinations come before the next one, counting from the first for that amount.
  rank: Nat,
}
  claim @index.denominations == @question.divided and @index.highest == @question.highest
  claim caps.allow_the_same(@index.denominations, @index.highest, @index.cap, @question.cap)
  claim @marks.size <= @index.highest + 1 and every units: Int {
    @question.amounts.has(units * @question.unit) == (0 <= units < @marks.size and @marks[units])
  }
  claim 0 <= @marks_passed <= @marks.size
  claim @position.value() == @rows_below(@marks_passed).size + @rank.value()

spec fn Cursor.rows_below(self, units: Int) -> [[Int]] {
  listings(@question.denominations, @question.amounts.below(units * @question.unit), @question.cap)
}

pub spec fn Cursor.all(self) -> [[Int]] {
  listings(@question.denominations, @question.amounts.listed(), @question.cap)
}

// The position may be past the end.
pub fn Cursor.at(
  position: Nat,
  denominations: [Denomination],
  amounts: Amounts,
  cap: Quantity?,
) -> Cursor {
  claim result.question.is_about(denominations, amounts, cap) and result.position == position
  claim terminates

  question = Reduced.of(denominations, amounts, cap)
  binding_cap = caps.binding(question.divided, question.highest, cap)
  index = Index.of(question.divided, question.highest, binding_cap)
  marks = if question.multiples is some(multiples) { marks_of(multiples) } else { List<Bool>() }
  Cursor { question, position, index, marks, marks_passed: 0, rank: position }
}

// Counts the whole list, wherever the cursor is.
pub fn Cursor.total(self) -> Nat {
  claim result.value() == @all().size
  claim terminates

  var total = Nat.zero()
  for units, is_asked in @marks {
    invariant total.value() == @rows_below(units).size

    proof rows_grow(self, units)
    if is_asked { total = total.add(@index.ways(units)) }
  }

  proof rows_end(self)
  total
}

pub fn Cursor.next(edit self) -> Row? {
  spec at = (old self).position.value()
  claim identical(@question, (old self).question)

  // It gives each row of the list in turn, and stops only at the end.
  claim if result is some(row) {
    at < @all().size and row.counts == @all()[at] and @position.value() == at + 1
  } else {
    at >= @all().size and @position.value() == at
  }

  // Nobody is shown a combination that they can't use.
  claim if result is some(row) {
    @question.amounts.has(row.amount)
      and is_combination(@question.denominations, row.amount, @question.cap, row.counts)
  }

  claim terminates

  while @marks_passed < @marks.size {
    invariant at == @rows_below(@marks_passed).size + @rank.value()

    units = @marks_passed
    proof rows_grow(self, units)
    if not @marks[units] {
      @marks_passed += 1
    } else if @rank.checked_sub(@index.ways(units)) is some(beyond) {
      @marks_passed += 1
      @rank = beyond
    } else {
      row = Row { amount: units * @question.unit, counts: @index.combination(units, @rank) }
      proof rows_end(self)
      proof listings_grow(@question, (units + 1) * @question.unit, @marks.size * @question.unit)
      proof combinations.listing_has(@question.denominations, row.amount, @question.cap, row.counts)
      one = Nat.from_u64(1)
      @rank = @rank.add(one)
      @position = @position.add(one)
      return row
    }
  }

  none
}
