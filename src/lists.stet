// Reads a list that has commas between its parts, as the amounts, candidates and key amounts do.

pub type Fault = split_off | malformed

// `at` counts from 0.
pub data BadPart { at: Int, text: Text, fault: Fault }

// Fails with the first part that's bad.
pub fn read<T: FromText + Equal>(text: Str) -> List<T> {
  spec items = text.split(',').remaining()

  // No part is dropped or added, and a list is refused only if one of its parts is.
  claim if succeeds {
    result.size == items.size
      and every at, item in items { T.read(item) == result[at] and not is_split_off(at, item) }
  } else {
    any at, item in items { T.read(item) is none or is_split_off(at, item) }
  }

  var parts = List<T>()
  for item in text.split(',') {
    at = parts.size
    if is_split_off(at, item) { fail BadPart { at, text: item, fault: :split_off } }
    parts.push(T.read(item) else fail BadPart { at, text: item, fault: :malformed })
  }

  parts
}

pub fn write<T: Shown>(parts: [T]) -> Text { parts.map(part => "{part}").join(",") }

// Tells a comma for thousands from one between the parts, where that can be told.
//
// The part at this position follows a comma, and begins with a number of exactly three digits, the
// first of them 0. So this catches 1,000 and 1,050, but 1,500 is a list like any other.
pub fn is_split_off(at: Int, part: [u8]) -> Bool {
  at > 0 and part is ['0', '0'..='9', '0'..='9', ..] and part.get(3) is not some('0'..='9')
}

expect is_split_off(each(1, 2), each("000", "050", "099..2", "050:2", "000.50"))
expect not is_split_off(1, each("", "0", "05", "500", "0500", "05..9", "1..050", "0x0"))
expect not is_split_off(0, "050")
