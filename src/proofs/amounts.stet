// Lemmas about the list of amounts.
part of amounts

proof fn none_below(amounts: Amounts, end: Int) {
  require every amount: Int {
    if amounts.has(amount) { end <= amount }
  }

  decreases max(0, end)
  claim amounts.below(end).is_empty()

  if end > 0 { none_below(amounts, end - 1) }
}

// There are as many amounts as numbers from `first` up to `end` just when none is skipped.
pub proof fn fills_range(amounts: Amounts, first: Int, end: Int) {
  require 0 <= first <= end, amounts.below(first).is_empty()
  decreases end - first

  spec listed = amounts.below(end)
  claim listed.size <= end - first
  claim if listed.size == end - first { listed == range_list(first, end) }
  claim if every amount in first..end { amounts.has(amount) } { listed.size == end - first }

  if first < end { fills_range(amounts, first, end - 1) }
}

pub proof fn begins_and_ends(amounts: Amounts) {
  spec listed = amounts.listed()
  claim listed.first() == amounts.lowest() and listed.last() == amounts.highest()

  prove listed.has(amounts.lowest()) and listed.has(amounts.highest())
  prove amounts.has(listed[0]) and amounts.has(listed[listed.size - 1])
}

proof fn marks_are_counted(amounts: Amounts, marks: [Bool], first: Int, end: Int) {
  require 0 <= first <= end <= marks.size, amounts.below(first).is_empty()
  require every amount, is_asked in marks { is_asked == amounts.has(amount) }
  decreases end - first
  claim marks[first..end].count(is_asked => is_asked) == amounts.below(end).size

  if first < end { marks_are_counted(amounts, marks, first, end - 1) }
}
