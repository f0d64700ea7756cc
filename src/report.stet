// Words the answers, and passes them to `print` a line at a time.
import big { Nat }
import ./amounts { Amounts }
import ./counting { Table }
import ./supply { Quantity, Supply }

// What every command is asked about.
pub data Question { supply: Supply, amounts: Amounts, cap: Quantity? }

fn ways_text(count: Nat) -> Text {
  if count.to_u64() == 1 { "1 way" } else { "{count} ways" }
}

pub fn counts<E>(question: Question, print: fn(Str) fails E) {
  Question { supply, amounts, cap } = question
  table = Table.of(supply.denominations, amounts.last, cap)
  for amount in amounts.first..=amounts.last {
    print("{amount}: {ways_text(table.ways(amount, cap))}")
  }
}
