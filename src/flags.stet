// The names of the command's options. Each that main.stet declares needs a row here.

pub table Flag | short: Str | long: Str      | value: Str {
  amounts      | "-a"       | "--amounts"    | "LIST"
  max_pieces   | "-m"       | "--max-pieces" | "N"
  page         | "-p"       | "--page"       | "N"
  page_size    | "-n"       | "--page-size"  | "N"
  candidates   | "-c"       | "--candidates" | "LIST"
  key          | "-k"       | "--key"        | "LIST"
}

pub fn Flag.names(self) -> Text { "{@short} {@long}" }

// Declares the option to `cli`, with the word that the help shows for its value.
pub fn Flag.usage(self) -> Text { "{@names()} {@value}" }
