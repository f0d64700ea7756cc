// Reads the combinations for a range of amounts one at a time, from any position in their list.
import big { Nat }
import system
import ./ranges { Range }
import ./caps
import ./combinations { comes_before, is_combination, listing, worth }
import ./ranking { Index }
import ./supply { Denomination, Quantity }

pub type PageSize = Int where it >= 1

pub data PageNumber { number: Nat } where not number.is_zero()

pub PageNumber is Shown {
  fn text(self) -> Text { "{@number}" }
}

pub PageNumber is FromText {
  misfit = "must be a whole number, 1 or more"

  fn read(text: Str) -> PageNumber? {
    number = try Nat.parse_decimal(text, system.no_limit)
    if number.is_zero() { none } else { PageNumber { number } }
  }
}

pub data Row { amount: Size, counts: List<Int> }

// The listings for the amounts from `first` up to but not including `end`, one after another.
pub spec fn listings(denominations: [Denomination], first: Int, end: Int, cap: Int?) -> [[Int]] {
  decreases max(0, end - first)

  // Each one is a combination for an amount in the range.
  claim every counts in result {
    counts.size == denominations.size and first <= worth(denominations, counts) < end
  } by {
    combinations.listing_has(denominations, end - 1, cap, counts)
  }

  if end <= first { return [] }
  listings(denominations, first, end - 1, cap) + listing(denominations, end - 1, cap)
}

pub proof fn listings_are_exact(
  denominations: [Denomination],
  first: Int,
  end: Int,
  cap: Int?,
  counts: [Int],
) {
  decreases max(0, end - first)

  spec all = listings(denominations, first, end, cap)

  // They have every combination for an amount in the range, and nothing else.
  claim all.has(counts)
    == any amount in first..end { is_combination(denominations, amount, cap, counts) }

  // Lower amounts come first, each amount's are in order, and none appears twice.
  claim every j in 0..all.size {
    every i in 0..j {
      is_listed_before(denominations, all[i], all[j]) and all[i] != all[j]
    }
  }

  if first < end {
    listings_are_exact(denominations, first, end - 1, cap, counts)
    combinations.listing_is_exact(denominations, end - 1, cap, counts)
    prove every other in listing(denominations, end - 1, cap) {
      is_combination(denominations, end - 1, cap, other)
    } by {
      combinations.listing_has(denominations, end - 1, cap, other)
    }
  }
}

pub spec fn is_listed_before(denominations: [Denomination], a: [Int], b: [Int]) -> Bool {
  require a.size == denominations.size, b.size == denominations.size

  worth(denominations, a) < worth(denominations, b)
    or (worth(denominations, a) == worth(denominations, b) and comes_before(a, b))
}

// A place in the list. It holds no rows, so a page of any size takes the same memory.
pub type Cursor {
  pub readonly amounts: Range,
  pub readonly cap: Quantity?,
  pub readonly position: Nat,  // how many combinations come before the next one
  index: Index,
  // The next one has `rank` others before it, counting from the first combination for `amount`.
  amount: Int,
  rank: Nat,
}
  claim @index.highest == @amounts.last
    and caps.allow_the_same(@index.denominations, @amounts.last, @index.cap, @cap)
  claim @amounts.first <= @amount <= @amounts.last + 1
  claim @position.value()
    == listings(@index.denominations, @amounts.first, @amount, @cap).size + @rank.value()

pub spec fn Cursor.denominations(self) -> [Denomination] { @index.denominations }

pub spec fn Cursor.all(self) -> [[Int]] {
  listings(@denominations(), @amounts.first, @amounts.last + 1, @cap)
}

// The position may be past the end.
pub fn Cursor.at(
  position: Nat,
  denominations: [Denomination],
  amounts: Range,
  cap: Quantity?,
) -> Cursor {
  claim result.denominations() == denominations and result.amounts == amounts and result.cap == cap
  claim result.position == position
  claim terminates

  index = Index.of(denominations, amounts.last, caps.binding(denominations, amounts.last, cap))
  Cursor { amounts, cap, position, index, amount: amounts.first, rank: position }
}

// Counts the whole list, wherever the cursor is.
pub fn Cursor.total(self) -> Nat {
  claim result.value() == @all().size
  claim terminates

  var total = Nat.zero()
  for amount in @amounts.first..@amounts.last + 1 {
    invariant total.value() == listings(@denominations(), @amounts.first, amount, @cap).size

    total = total.add(@index.ways(amount))
  }

  total
}

pub fn Cursor.next(edit self) -> Row? {
  spec at = (old self).position.value()
  claim @denominations() == (old self).denominations()
    and @amounts == (old self).amounts
    and @cap == (old self).cap

  // It gives each row of the list in turn, and stops only at the end.
  claim if result is some(row) {
    at < @all().size and row.counts == @all()[at] and @position.value() == at + 1
  } else {
    at >= @all().size and @position.value() == at
  }

  // Nobody is shown a combination that they can't use.
  claim if result is some(row) {
    @amounts.first <= row.amount <= @amounts.last
      and is_combination(@denominations(), row.amount, @cap, row.counts)
  }

  claim terminates

  while @amount <= @amounts.last {
    invariant @amounts.first <= @amount <= @amounts.last + 1
    invariant at == listings(@denominations(), @amounts.first, @amount, @cap).size + @rank.value()

    if @rank.checked_sub(@index.ways(@amount)) is some(beyond) {
      @amount += 1
      @rank = beyond
    } else {
      row = Row { amount: @amount, counts: @index.combination(@amount, @rank) }
      proof listings_grow(@denominations(), @amounts.first, @amount + 1, @amounts.last + 1, @cap)
      proof combinations.listing_has(@denominations(), @amount, @cap, row.counts)
      one = Nat.from_u64(1)
      @rank = @rank.add(one)
      @position = @position.add(one)
      return row
    }
  }

  none
}

proof fn listings_grow(
  denominations: [Denomination],
  first: Int,
  middle: Int,
  end: Int,
  cap: Int?,
) {
  require middle <= end
  decreases end - middle
  claim listings(denominations, first, middle, cap)
    .is_prefix_of(listings(denominations, first, end, cap))

  if middle < end { listings_grow(denominations, first, middle, end - 1, cap) }
}
