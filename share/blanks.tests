expect parse("").is_empty()
expect parse(`Stop {{ Old host }}.`) == [:words("Stop "), :blank("Old host"), :words(".")]
expect parse(`{{a}}{{b}}`) == [:blank("a"), :blank("b")]
expect parse(`C:\dumps\{{Name}}`) == [:words(`C:\dumps\`), :blank("Name")]
expect parse(`{"id":{{Id}}}`) == [:words(`{"id":`), :blank("Id"), :words(`}`)]
expect parse(`-f '{{{{.State}}' ${HOME}`) == [:words(`-f '{{.State}}' ${HOME}`)]
expect names(parse(`Stop {{Host} now`)) == [""]

test "any text reads back as the same pieces" (choices: List<u8>) {
  parts: List<Text> = [`{{`, `}}`, `{`, `}`, "é", " "]
  pieces = parse(choices.map(choice => copy parts[Int(choice) % parts.size]).join(""))

  // No value's name has a brace in it, so a runbook with such a blank can't be published.
  if names(pieces).any(name => name.has('{') or name.has('}')) { return }
  expect parse(source(pieces)) == pieces
}
