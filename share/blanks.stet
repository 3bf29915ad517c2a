// Text with blanks in it, such as "Restart {{Host}}".

// A blank that's never closed has no name. No value can fill it, so the slip gets noticed.
pub type Piece = words(Text) | blank(Text)

pub const opening: Str = `{{`
pub const closing: Str = `}}`

// Commands have braces of their own, as in Docker's formats. This stands for a plain `opening`.
pub const escaped_opening: Str = `{{{{`

pub fn parse(text: Str) -> List<Piece> {
  var pieces = List<Piece>(), words = "", rest = text
  while rest.cut_text(opening) is (before, some(after)) {
    words.add(before)
    if after.strip_prefix(opening) is some(unescaped) {
      words.add(opening)
      rest = unescaped
      continue
    }

    if not words.is_empty() { pieces.push(:words(replace(edit words, ""))) }
    (name, tail) = after.cut_text(closing)
    pieces.push(:blank(if tail is none { "" } else { name.trim() }))
    rest = tail else after
  }

  words.add(rest)
  if not words.is_empty() { pieces.push(:words(words)) }
  pieces
}

// Returns the text that a lead would type for these pieces.
pub fn source(pieces: [Piece]) -> Text {
  pieces
    .map(piece => match piece {
      :words(words) => words.replace(opening, escaped_opening)
      :blank(name) => written(name)
    })
    .join("")
}

// A value goes in as it was typed, even if it looks like a blank itself.
pub fn filled(pieces: [Piece], value_of: fn(Str) -> Text?) -> Text {
  var text = ""
  for piece in pieces {
    match piece {
      :words(words) => text.add(words)
      :blank(name) => text.add(value_of(name) else written(name))
    }
  }

  text
}

pub fn written(name: Str) -> Text { "{opening}{name}{closing}" }

pub fn names(pieces: [Piece]) -> List<Text> {
  pieces.filter_map(piece => if piece is :blank(name) { some(copy name) } else { none })
}
