// Which text counts as empty. There are two answers, and they differ on purpose: a name is held to
// a longer list of invisible characters than a value or a reason is. So U+2800 alone is accepted as
// a value, and refused as a name. Moving a character between the lists changes what users may type.
import calls
import unicode

// For values and reasons: spaces, and what Unicode says to ignore, such as a soft hyphen.
fn is_space_or_ignorable(character: Char) -> Bool {
  character.is_space() or unicode.is_default_ignorable(character)
}

// For names: those too, and control characters, formatting characters and blank signs.
pub fn is_unseen_in_name(character: Char) -> Bool {
  is_space_or_ignorable(character)
    or unicode.category(character) is :control | :format
    or blank_signs.has(character)
}

// Unicode counts these as visible, but they're drawn as nothing. They're braille's blank cell, the
// placeholder for an object, two blank hieroglyphs, Khitan's filler and music's null notehead.
const blank_signs = ['\u{2800}', '\u{fffc}', '\u{13441}', '\u{13442}', '\u{16fe4}', '\u{1d159}']

pub fn is_empty_value(text: Str) -> Bool {
  unicode.trim_where(text, is_space_or_ignorable).is_empty()
}

pub fn is_empty_name(name: Str) -> Bool { unicode.trim_where(name, is_unseen_in_name).is_empty() }

// Refuses a change whose note has to give a reason, if that's empty as a value would be.
pub fn check_reason(note: Str, message: Str) {
  if is_empty_value(note) { fail calls.invalid(message, field: "note") }
}
