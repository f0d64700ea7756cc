// Lemmas about the list of amounts.
part of amounts

// There are as many amounts as numbers from `first` up to `end` just when none is skipped.
pub proof fn fills_range(amounts: Amounts, first: Int, end: Int) {
  require 0 <= first <= end, amounts.below(first).is_empty()
  decreases end - first

  spec listed = amounts.below(end)
  claim listed.size <= end - first
  claim if listed.size == end - first { listed == range_list(first, end) }
  claim if every amount in first..end { amounts.has(amount) } { listed.size == end - first }

  if first < end { fills_range(amounts, first, end - 1) }
}

proof fn marks_are_counted(amounts: Amounts, marks: [Bool], first: Int, end: Int) {
  require 0 <= first <= end <= marks.size, amounts.below(first).is_empty()
  require every amount, is_asked in marks { is_asked == amounts.has(amount) }
  decreases end - first
  claim marks[first..end].count(is_asked => is_asked) == amounts.below(end).size

  if first < end { marks_are_counted(amounts, marks, first, end - 1) }
}
