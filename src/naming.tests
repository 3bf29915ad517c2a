import ./support/characters { characters_with }

expect are_same("Zoë Straße", "ZOE\u{34f}\u{308} STRASSE")
expect not are_same("Zoë", "Zoe") and not are_same("Ann", "Ann B")
expect are_same("ann", "ann\u{2800}")

test "only a character that can be seen tells two names apart, wherever it is" {
  (property, is_seen) = each(
    ("White_Space", false),
    ("Control", false),
    ("Default_Ignorable_Code_Point", false),
    ("Punctuation", true),
    ("Number", true),
    ("Cased_Letter", true),
  )

  for it in characters_with(property) {
    for name in ["{it}ann", "an{it}n", "ann{it}"] { expect are_same(name, "ANN") != is_seen }
  }
}

test "a name has no control character or direction mark, wherever it is" {
  for it in characters_with(
    each("Control", "Bidi_Control", "Line_Separator", "Paragraph_Separator")
  ) {
    for name in ["{it}ann", "an{it}n", "ann{it}"] { expect flaw(name) is not none }
  }
}

test "a name needs a character that can be seen, and any letter or number will do" {
  (property, is_seen) = each(
    ("White_Space", false),
    ("Default_Ignorable_Code_Point", false),
    ("Letter", true),
    ("Number", true),
  )

  // The fillers of Hangul and the blank hieroglyphs are letters.
  blank_letters = "\u{115f}\u{1160}\u{3164}\u{ffa0}\u{13441}\u{13442}"
  for it in characters_with(property) {
    expect (flaw("{it} \u{2800}{it}") is none) == (is_seen and not blank_letters.contains("{it}"))
  }
}
