// Words the refusal of a bad part in a list. `cli` can't, since it never shows an option's value.
import system
import ./candidates { Part }
import ./flags { Flag }
import ./layout { Layout }
import ./lists
import ./series { Series }

// Returns none unless `option` takes a list, and was given one that has a bad part.
pub fn bad_part(layout: Layout, option: LogLine) -> LogLine? {
  for word in layout.words {
    match word {
      :amounts(list) if option == Flag.amounts.long => return describe<Series>(option, list)
      :candidates(list) if option == Flag.candidates.long => return describe<Part>(option, list)
      :key(list) if option == Flag.key.long => return describe<Series>(option, list)
      else => {}
    }
  }

  none
}

fn describe<T: FromText + Equal>(option: LogLine, list: Str) -> LogLine? {
  _ = lists.read<T>(list) catch bad {
    rule = match bad.fault {
      :split_off =>
        "looks like the end of a longer number: write numbers without commas for thousands"
      :malformed => T.misfit
    }

    return "part {bad.at + 1} of {option}, {quoted_line(bad.text)}, {system.unquoted_line(rule)}"
  }

  none
}
