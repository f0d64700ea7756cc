// Words the answers, and passes them to `print` a line at a time.
import ./amounts { Amounts }
import ./supply { Quantity, Supply }
import ./tally

// What every command is asked about.
pub data Question { supply: Supply, amounts: Amounts, cap: Quantity? }

// Unlike `with_noun`, this puts no commas in the number, so that a script can read it.
fn counted<T: Shown>(number: T, noun: Str) -> Text {
  digits = "{number}"
  if digits == "1" { "1 {noun}" } else { "{digits} {noun}s" }
}

pub fn counts<E>(question: Question, print: fn(Str) fails E) {
  Question { supply, amounts, cap } = question
  for at, count in tally.counts(supply.denominations, amounts, cap) {
    print("{amounts.first + at}: {counted(count, "way")}")
  }
}

pub fn breakdowns<E>(question: Question, print: fn(Str) fails E) {
  Question { supply, amounts, cap } = question
  for at, breakdown in tally.breakdowns(supply.denominations, amounts, cap) {
    print("{amounts.first + at}: {counted(breakdown.total, "way")}")
    for pieces, count in breakdown.by_pieces {
      if not count.is_zero() {
        print("  {counted(pieces, "piece")}: {counted(count, "way")}")
      }
    }
  }
}
