import ./run { characters_with }

expect are_same("Zoë Straße", "ZOE\u{34f}\u{308} STRASSE")
expect not are_same("Zoë", "Zoe") and not are_same("Ann", "Ann B")
expect are_same("ann", "ann\u{2800}")

test "only a character that can be seen tells two names apart, wherever it is" {
  (property, is_seen) = each(
    ("White_Space", false),
    ("Control", false),
    ("Default_Ignorable_Code_Point", false),
    ("Punctuation", true),
    ("Number", true),
    ("Cased_Letter", true),
  )

  for it in characters_with(property) {
    for name in ["{it}ann", "an{it}n", "ann{it}"] { expect are_same(name, "ANN") != is_seen }
  }
}
