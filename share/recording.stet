// What an operator types during a run. A form shows the message that follows each `where`.

pub type Label = Text where it.char_count() <= 100, "Keep this to 100 characters."
pub type Note = Text where it.char_count() <= 2_000, "Keep this to 2,000 characters."

// A value may be copied into a terminal, where a line break would run half of a command.
pub type Typed = Text
  where it.char_count() <= 500 and it.bytes.all(byte => byte >= ' ' and byte != 127),
    "Keep a value to one line of up to 500 characters, with no tabs."
