// A lemma about the gaps between multiples.
part of gaps

// If no multiple from `start` up to `end` can be made, nothing there can.
proof fn all_are_gaps(question: Reduced, first: Size, start: Int, end: Int, end_in_units: Int) {
  spec unit = question.unit
  spec cap = question.cap

  require first <= start <= end <= end_in_units * unit
  require every units in first.ceil_div(unit)..end_in_units {
    units * unit < start or is_gap(question.divided, units, cap)
  }

  decreases end - start

  claim gaps_in(question.denominations, range_list(first, end), cap)
    == gaps_in(question.denominations, range_list(first, start), cap) + range_list(start, end)

  if start < end {
    amount = end - 1
    all_are_gaps(question, first, start, amount, end_in_units)
    listing_in_units(question.denominations, unit, amount, cap)
    if amount % unit == 0 { prove first.ceil_div(unit) <= amount / unit < end_in_units }
  }
}
