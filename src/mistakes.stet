// Words the refusal of a bad part in a list. `cli` can't, since it never shows an option's value.
import system
import ./candidates { Part }
import ./layout { Layout }
import ./series { Series }

// Returns none unless `option` takes a list, and was given one that has a bad part.
pub fn bad_part(layout: Layout, option: LogLine) -> LogLine? {
  for word in layout.words {
    match word {
      :amounts(list) if option == "--amounts" => return describe<Series>(option, list)
      :candidates(list) if option == "--candidates" => return describe<Part>(option, list)
      :key(list) if option == "--key" => return describe<Series>(option, list)
      else => {}
    }
  }

  none
}

fn describe<T: FromText>(option: LogLine, list: Str) -> LogLine? {
  parts = list.split(',').list()
  at = try parts.find_where(part => T.read(part) is none)
  "part {at + 1} of {option}, {quoted_line(parts[at])}, {system.unquoted_line(T.misfit)}"
}
