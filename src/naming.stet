// Telling people's names apart.
import unicode

// Names are the same if they differ only in case, spaces and invisible characters.
pub fn are_same(a: Str, b: Str) -> Bool { key(a) == key(b) }

fn key(name: Str) -> Text {
  unicode.name_key(unicode.split_where(name, is_unseen).join(""))
}

const blank_braille = '\u{2800}'

fn is_unseen(character: Char) -> Bool {
  character.is_space()
    or unicode.is_default_ignorable(character)
    or unicode.category(character) is :control | :format
    or character == blank_braille
}
