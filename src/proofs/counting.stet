// Lemmas about a table's cells.
part of counting

proof fn from_is_a_difference(
  others: [Denomination],
  last: Denomination,
  least: Int,
  amount: Int,
  cap: Int?,
) {
  decreases max(0, amount + 1 - least * last.value)

  spec size = listing_from(others, last, least, amount, cap).size
  spec enough = ways_if_unlimited(others, last, amount - least * last.value, less(cap, least))
  claim if last.stock is some(stock) {
    if least > stock {
      size == 0
    } else {
      size
        == enough
          - ways_if_unlimited(others, last, amount - (stock + 1) * last.value, less(cap, stock + 1))
    }
  } else {
    size == enough
  }

  if least * last.value <= amount {
    from_is_a_difference(others, last, least + 1, amount, cap)
    combinations.nothing_over_cap(others, amount - least * last.value, less(cap, least))
  }
}
