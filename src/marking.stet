// Marks which numbers are amounts, with a byte for each. That costs as much as the highest amount,
// however the parts interleave.
import ./amounts { Amounts }
import ./series { Series }

// A turn takes a part off a heap, divides and puts the rest back, which takes tens of times as long
// as marking one byte. This round figure for that ratio only affects speed and memory, and keeps
// the marks within 64 bytes for each turn that they save.
const marks_per_turn = 64

// Parts with a step may take turns at each amount. This guesses whether they do that so often that
// marking this many numbers is quicker than merging them.
pub fn is_quicker_to_mark(amounts: Amounts, numbers: Size) -> Bool {
  sizes = amounts.trimmed().filter(part => part.step > 1).map(part => part.size())
  turns = sizes.sum(size => i128(size)) - (sizes.max() else 0)
  turns * marks_per_turn > numbers
}

// Says whether each number from 0 to the highest amount is asked about.
//
// This fills a byte for each, so call it after making the tables. Then a question that's far too
// large is still refused at once.
pub fn marks_of(amounts: Amounts) -> List<Bool> {
  claim result.size == amounts.highest() + 1
  claim every amount, is_asked in result { is_asked == amounts.has(amount) }

  parts = amounts.trimmed()
  var marks = List.filled(amounts.highest() + 1, false)
  for at, part in parts {
    invariant every amount, is_asked in marks {
      is_asked == any done in 0..at { parts[done].has(amount) }
    }

    mark(edit marks, part)
  }

  marks
}

fn mark(edit marks: [Bool], part: Series) {
  proved require part.highest() < marks.size
  claim every amount, is_asked in marks { is_asked == ((old marks)[amount] or part.has(amount)) }

  // Filling is several times as fast as the loop.
  if part.step == 1 {
    return marks[part.range.first..part.range.last + 1].fill(true)
  }

  var next: Int = part.range.first
  while next <= part.range.last {
    invariant next >= part.range.first and (next - part.range.first) % part.step == 0

    // The part's amounts below `next` are marked, and nothing else has changed.
    invariant every amount, is_asked in marks {
      is_asked == ((old marks)[amount] or (amount < next and part.has(amount)))
    }

    marks[next] = true
    next += part.step
  }
}
