// Telling people's names apart.
import unicode

// Names are the same if they differ only in case, spaces and invisible characters.
pub fn are_same(a: Str, b: Str) -> Bool { key(a) == key(b) }

// Says why a name can't be given to anyone. This isn't a `where` on UserName, since the names that
// were saved before names were checked have to stay.
pub fn flaw(name: Str) -> Text? {
  for character in name.chars {
    if character.is_unsafe_to_print() {
      return "A name can't have control characters or direction marks."
    }
  }

  if unicode.trim_where(name, is_unseen).is_empty() { return "Enter a name that can be seen." }
  none
}

fn key(name: Str) -> Text {
  unicode.name_key(unicode.split_where(name, is_unseen).join(""))
}

// Unicode counts these as visible, but they're drawn as nothing. They're braille's blank cell, the
// placeholder for an object, two blank hieroglyphs, Khitan's filler and music's null notehead.
const blank_signs = ['\u{2800}', '\u{fffc}', '\u{13441}', '\u{13442}', '\u{16fe4}', '\u{1d159}']

fn is_unseen(character: Char) -> Bool {
  character.is_space()
    or unicode.is_default_ignorable(character)
    or unicode.category(character) is :control | :format
    or blank_signs.has(character)
}
