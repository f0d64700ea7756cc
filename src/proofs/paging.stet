// Lemmas about the rows of a list in units.
part of paging

// Of the amounts from one multiple of the unit up to the next, only the first has combinations.
proof fn rows_grow(cursor: Cursor, units: Int) {
  require 0 <= units < cursor.marks.size

  spec rows = listing(cursor.index.denominations, units, cursor.index.cap)
  claim rows == listing(cursor.denominations, units * cursor.unit, cursor.cap)
  claim cursor.rows_below(units + 1)
    == cursor.rows_below(units) + if cursor.marks[units] { rows } else { [] }

  listing_in_units(cursor.denominations, cursor.unit, units * cursor.unit, cursor.cap)
  start = units * cursor.unit + 1

  no_rows_between(cursor, start, (units + 1) * cursor.unit)
}

proof fn rows_end(cursor: Cursor) {
  claim cursor.rows_below(cursor.marks.size) == cursor.all()

  start = cursor.marks.size * cursor.unit
  end = max(start, cursor.amounts.highest() + 1)
  prove every amount in start..end {
    not (cursor.amounts.has(amount) and amount % cursor.unit == 0)
  } by {
    if cursor.amounts.has(amount) and amount % cursor.unit == 0 {
      prove cursor.amounts.has(amount / cursor.unit * cursor.unit)
    }
  }

  no_rows_between(cursor, start, end)
  all_are_below(cursor.amounts, end)
}

proof fn no_rows_between(cursor: Cursor, start: Int, end: Int) {
  require start <= end
  require every amount in start..end {
    not (cursor.amounts.has(amount) and amount % cursor.unit == 0)
  }

  decreases end - start
  claim listings(cursor.denominations, cursor.amounts.below(end), cursor.cap)
    == listings(cursor.denominations, cursor.amounts.below(start), cursor.cap)

  if start < end {
    no_rows_between(cursor, start, end - 1)
    listing_in_units(cursor.denominations, cursor.unit, end - 1, cursor.cap)
  }
}
