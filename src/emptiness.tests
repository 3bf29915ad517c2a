test "a name is held to a longer list of invisible characters than a value or a reason" {
  for text in ["", " \u{a0}", "\u{ad}", "\u{200b}", "\u{3164}"] {
    expect is_empty_value(text) and is_empty_name(text)
  }

  for text in ["\u{1}", "\u{600}", "\u{2800}", "\u{fffc}"] {
    expect not is_empty_value(text) and is_empty_name(text)
  }

  expect not is_empty_value("\u{ad}a") and not is_empty_name("\u{ad}a")
}
