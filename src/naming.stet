// Telling people's names apart.
import unicode
import ./emptiness { is_empty_name, is_unseen_in_name }

// Names are the same if they differ only in case, spaces and invisible characters.
pub fn are_same(a: Str, b: Str) -> Bool { key(a) == key(b) }

// Says why a name can't be given to anyone. This isn't a `where` on UserName, since the names that
// were saved before names were checked have to stay.
pub fn flaw(name: Str) -> Text? {
  for character in name.chars {
    if character.is_unsafe_to_print() {
      return "A name can't have control characters or direction marks."
    }
  }

  if is_empty_name(name) { return "Enter a name that can be seen." }
  none
}

fn key(name: Str) -> Text {
  unicode.name_key(unicode.split_where(name, is_unseen_in_name).join(""))
}
