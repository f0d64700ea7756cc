// Words the refusal of a bad part in a list. `cli` can't, since it never shows an option's value.
import system
import ./candidates { Part }
import ./layout { Layout }
import ./series { Series }
import ./thousands

// Returns none unless `option` takes a list, and was given one that has a bad part.
pub fn bad_part(layout: Layout, option: LogLine) -> LogLine? {
  for word in layout.words {
    match word {
      :amounts(list) if option == "--amounts" => return describe<Series>(option, list)
      :candidates(list) if option == "--candidates" => return describe<Part>(option, list)
      :key(list) if option == "--key" => return describe<Series>(option, list)
      else => {}
    }
  }

  none
}

fn describe<T: FromText>(option: LogLine, list: Str) -> LogLine? {
  for at, part in list.split(',').list() {
    rule = if thousands.is_split_off(at, part) {
      thousands.rule
    } else if T.read(part) is none {
      T.misfit
    } else {
      continue
    }

    return "part {at + 1} of {option}, {quoted_line(part)}, {system.unquoted_line(rule)}"
  }

  none
}
