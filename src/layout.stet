// Where the denominations stand among the options on a command line.
import cli
import ./flags { Flag }

// The options that main reads don't keep their order or their text, so it reads the same line again
// as this.
pub data Layout { command: Text, words: List<Word> }

pub type Word =
  | denomination(Text)
  | amounts(Text)
  | candidates(Text)
  | key(Text)
  | other_option(Text)

pub Layout is cli.Cli { command as "NAME" }

// This has to name every option, or a line that uses it is refused.
pub Word is cli.Cli {
  denomination as "WORD",
  amounts as Flag.amounts.names(),
  candidates as Flag.candidates.names(),
  key as Flag.key.names(),
  other_option as other_names
}

const other_names = Flag.all
  .filter(flag => flag is not :amounts | :candidates | :key)
  .map(flag => flag.names())
  .join(" ")

// Before this word, an option has followed a denomination.
spec fn Layout.run_ends_before(self, at: Int) -> Bool {
  any between in 0..min(at, @words.size) {
    @words[between] is not :denomination(_)
      and any earlier in 0..between { @words[earlier] is :denomination(_) }
  }
}

// The word is a denomination, and an option stands between it and an earlier one.
pub spec fn Layout.stands_apart(self, at: Int) -> Bool {
  @words.get(at) is some(:denomination(_)) and @run_ends_before(at)
}

pub spec fn Layout.is_split(self) -> Bool {
  any at in 0..@words.size { @stands_apart(at) }
}

// Returns the first denomination that stands apart, as it was typed.
pub fn Layout.first_apart(self) -> Text? {
  claim (result is not none) == @is_split()
  claim if result is some(typed) {
    any at, word in @words {
      word == :denomination(typed)
        and @stands_apart(at)
        and every earlier in 0..at { not @stands_apart(earlier) }
    }
  }

  var run_has_begun = false, run_has_ended = false
  for at, word in @words {
    invariant run_has_begun == any earlier in 0..at { @words[earlier] is :denomination(_) }

    // So the next denomination, if there is one, stands apart just when the run has ended.
    invariant run_has_ended == @run_ends_before(at)

    match word {
      :denomination(typed) if run_has_ended => return typed
      :denomination(_) => run_has_begun = true
      :amounts(_) | :candidates(_) | :key(_) | :other_option(_) => run_has_ended = run_has_begun
    }
  }

  none
}
