// Answers how many ways there are to make each amount in a range.
import big { Nat }
import ./amounts { Amounts }
import ./caps
import ./combinations { ways }
import ./counting { Table }
import ./supply { Denomination, Quantity }

pub fn counts(denominations: [Denomination], amounts: Amounts, cap: Quantity?) -> List<Nat> {
  claim result.size == amounts.size()
  claim every at, count in result {
    count.value() == ways(denominations, amounts.first + at, cap)
  }

  table = Table.of(denominations, amounts.last, caps.binding(denominations, amounts.last, cap))
  List.filled_by(amounts.size(), at => table.ways(amounts.first + at, table.cap))
}
