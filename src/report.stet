// Words the answers, and passes them to `print` a line at a time.
import big { Nat }
import ./amounts { Amounts }
import ./supply { Quantity, Supply }
import ./tally

// What every command is asked about.
pub data Question { supply: Supply, amounts: Amounts, cap: Quantity? }

fn ways_text(count: Nat) -> Text {
  if count.to_u64() == 1 { "1 way" } else { "{count} ways" }
}

pub fn counts<E>(question: Question, print: fn(Str) fails E) {
  Question { supply, amounts, cap } = question
  for at, count in tally.counts(supply.denominations, amounts, cap) {
    print("{amounts.first + at}: {ways_text(count)}")
  }
}
