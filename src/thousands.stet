// Tells a comma for thousands from one between the parts of a list, where that can be told.

pub const rule = "looks like the end of a longer number: write numbers without commas for thousands"

// The part at this position follows a comma, and begins with a number of exactly three digits, the
// first of them 0. So this catches 1,000 and 1,050, but 1,500 is a list like any other.
pub fn is_split_off(at: Int, part: [u8]) -> Bool {
  at > 0 and part is ['0', '0'..='9', '0'..='9', ..] and part.get(3) is not some('0'..='9')
}

expect is_split_off(each(1, 2), each("000", "050", "099..2", "050:2", "000.50"))
expect not is_split_off(1, each("", "0", "05", "500", "0500", "05..9", "1..050", "0x0"))
expect not is_split_off(0, "050")
