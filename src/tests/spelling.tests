// The ways to spell an option, and the places on a command line where it can be put.
import ../model { Small }

pub type Spelling = short | short_joined | long | long_joined

// `among` counts the denominations that come before the option.
pub type Place = before_command | first | among(Small) | last

pub data Placing { spelling: Spelling, place: Place }
pub data TypedOption { letter: Char, name: Text, value: Text, placing: Placing }

pub fn TypedOption.text(self) -> Text {
  match @placing.spelling {
    :short => "-{@letter} {@value}"
    :short_joined => "-{@letter}{@value}"
    :long => "--{@name} {@value}"
    :long_joined => "--{@name}={@value}"
  }
}

// How many of the command and its denominations come before the option.
pub fn TypedOption.position(self, denominations: Int) -> Int {
  match @placing.place {
    // A command's own options can't come before it.
    :before_command => if @letter is 'a' | 'm' { 0 } else { 1 }
    :first => 1
    :among(earlier) => 1 + min(earlier, denominations)
    :last => 1 + denominations
  }
}
