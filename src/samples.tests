// Lets a test write a value as it would be typed on the command line.

pub fn parsed<T: FromText>(text: Str) -> T { T.read(text) else panic("a sample is well formed") }
