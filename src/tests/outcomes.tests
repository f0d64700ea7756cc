// What a run of the command should come to: an answer, or a refusal in so many words.
import server/scenarios { CommandResult }

pub fn prints(lines: [Text]) -> CommandResult { CommandResult { stdout: "{lines.join("\n")}\n" } }

pub fn refuses(message: Str) -> CommandResult {
  CommandResult { exit_code: 2, stderr: "ways: {message}\n" }
}

pub fn refuses_key(amount: Int) -> CommandResult {
  refuses("--key has {amount}, which isn't among the amounts")
}

pub fn refuses_part(number: Int, option: Str, part: Str) -> CommandResult {
  rule = if option is "--amounts" | "--key" {
    "must be AMOUNT, FIRST..LAST or FIRST..LAST/STEP in whole numbers up to 2^56, "
      + "with the lower end first and a step of 1 or more"
  } else {
    "must be VALUE (below 2^63), FIRST..LAST or FIRST..LAST/STEP (up to 2^56, with the lower end "
      + "first) in whole numbers from 1, and may end in :STOCK (from 0, below 2^63)"
  }

  refuses("part {number} of {option}, \"{part}\", {rule} (see --help)")
}

pub fn refuses_thousands(number: Int, option: Str, part: Str) -> CommandResult {
  rule = "looks like the end of a longer number: write numbers without commas for thousands"
  refuses("part {number} of {option}, \"{part}\", {rule} (see --help)")
}

pub fn refuses_apart(denomination: Str) -> CommandResult {
  advice =
    "write the denominations together (amounts and candidates take commas, and a range takes ..)"
  refuses("an option separates {denomination} from the denominations before it: {advice}")
}
