// What an operator types during a run. A form shows the message that follows each `where`.

pub const max_note_chars = 2_000
pub const max_value_chars = 500

pub type Label = Text where it.char_count() <= 100, "Keep this to 100 characters."
pub type Note = Text where it.char_count() <= max_note_chars, "Keep this to 2,000 characters."

pub type Typed = Text
  where it.char_count() <= max_value_chars and is_safe_in_a_terminal(it),
    "Keep a value to one line of up to 500 characters, with no tabs or hidden marks."

// A line break would run half of a command, and a direction mark can make one read as another.
fn is_safe_in_a_terminal(text: Str) -> Bool {
  for character in text.chars {
    if character.is_unsafe_to_print() { return false }
  }

  true
}
