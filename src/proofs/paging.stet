// Lemmas about the rows of a list in units.
part of paging

// Of the amounts from one multiple of the unit up to the next, only the first has combinations.
proof fn rows_grow(cursor: Cursor, units: Int) {
  require 0 <= units < cursor.marks.size

  spec question = cursor.question
  spec rows = listing(cursor.index.denominations, units, cursor.index.cap)
  claim rows == listing(question.denominations, units * question.unit, question.cap)
  claim cursor.rows_below(units + 1)
    == cursor.rows_below(units) + if cursor.marks[units] { rows } else { [] }

  listing_in_units(question.denominations, question.unit, units * question.unit, question.cap)
  no_rows_between(question, units * question.unit + 1, (units + 1) * question.unit)
}

proof fn rows_end(cursor: Cursor) {
  claim cursor.rows_below(cursor.marks.size) == cursor.all()

  amounts = cursor.question.amounts
  unit = cursor.question.unit
  start = cursor.marks.size * unit
  end = max(start, amounts.highest() + 1)
  prove every amount in start..end { not (amounts.has(amount) and amount % unit == 0) } by {
    if amounts.has(amount) and amount % unit == 0 { prove amounts.has(amount / unit * unit) }
  }

  no_rows_between(cursor.question, start, end)
  all_are_below(amounts, end)
}

proof fn no_rows_between(question: Reduced, start: Int, end: Int) {
  require start <= end
  require every amount in start..end {
    not (question.amounts.has(amount) and amount % question.unit == 0)
  }

  decreases end - start
  claim listings(question.denominations, question.amounts.below(end), question.cap)
    == listings(question.denominations, question.amounts.below(start), question.cap)

  if start < end {
    no_rows_between(question, start, end - 1)
    listing_in_units(question.denominations, question.unit, end - 1, question.cap)
  }
}

proof fn listings_grow(question: Reduced, middle: Int, end: Int) {
  require middle <= end
  decreases end - middle
  claim listings(question.denominations, question.amounts.below(middle), question.cap)
    .is_prefix_of(listings(question.denominations, question.amounts.below(end), question.cap))

  if middle < end { listings_grow(question, middle, end - 1) }
}
