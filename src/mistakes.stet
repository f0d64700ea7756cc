// Words each refusal of a command line, apart from those that `cli` words itself.
import system
import ./candidates { NotNew, Part }
import ./flags { Flag }
import ./layout { Layout }
import ./lists
import ./report { NoSuchPage }
import ./series { Series }
import ./strays { StrayKey }
import ./supply { RepeatedValue }

pub const unknown_layout: LogLine = "the denominations couldn't be told from the options"

pub fn split_denominations(apart: Str) -> LogLine {
  remedy: LogLine =
    "write the denominations together (amounts and candidates take commas, and a range takes ..)"
  "an option separates {apart} from the denominations before it: {remedy}"
}

pub fn repeated_value(repeated: RepeatedValue) -> LogLine { "{repeated.value} is listed twice" }

pub fn not_new(candidate: NotNew) -> LogLine {
  "the candidate {candidate.value} is already a denomination"
}

pub fn stray_key(stray: StrayKey) -> LogLine {
  "{system.unquoted_line(Flag.key.long)} has {stray.amount}, which isn't among the amounts"
}

pub fn no_such_page(missing: NoSuchPage) -> LogLine { "the last page is {missing.last}" }

// Quotes the first bad part of a list. `cli` can't, since it never shows an option's value.
// Returns none unless `option` takes a list, and was given one that has a bad part.
pub fn bad_part(layout: Layout, option: LogLine) -> LogLine? {
  for word in layout.words {
    match word {
      :amounts(list) if option == Flag.amounts.long => return describe<Series>(option, list)
      :candidates(list) if option == Flag.candidates.long => return describe<Part>(option, list)
      :key(list) if option == Flag.key.long => return describe<Series>(option, list)
      else => {}
    }
  }

  none
}

fn describe<T: FromText + Equal>(option: LogLine, list: Str) -> LogLine? {
  _ = lists.read<T>(list) catch bad {
    rule = match bad.fault {
      :split_off =>
        "looks like the end of a longer number: write numbers without commas for thousands"
      :malformed => T.misfit
    }

    part: LogLine = "part {bad.at + 1} of {option}, {quoted_line(bad.text)}"
    return "{part}, {system.unquoted_line(rule)} (see --help)"
  }

  none
}
