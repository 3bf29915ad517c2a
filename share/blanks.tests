expect parse("").is_empty()
expect parse(`Stop {{ Old host }}.`) == [:words("Stop "), :blank("Old host"), :words(".")]
expect parse(`{{a}}{{b}}`) == [:blank("a"), :blank("b")]
expect parse(`C:\dumps\{{Name}}`) == [:words(`C:\dumps\`), :blank("Name")]
expect parse(`{"id":{{Id}}}`) == [:words(`{"id":`), :blank("Id"), :words(`}`)]
expect parse(`-f '{{{{.State}}' ${HOME}`) == [:words(`-f '{{.State}}' ${HOME}`)]
expect names(parse(`Stop {{Host} now`)) == [""]

test "any text reads back as the same pieces" (choices: List<u8>) {
  parts: List<Text> = [`{{`, `}}`, `{`, `}`, "é", " "]
  pieces = parse(choices.map(choice => copy parts[Int(choice) % parts.size]).join(""))

  // No value's name has a brace in it, so a runbook with such a blank can't be published.
  if names(pieces).any(name => name.has('{') or name.has('}')) { return }
  expect parse(source(pieces)) == pieces
}

// What a lead types, and how that reads once each blank is filled with its own name in brackets.
table Fragment  | typed: Str       | shown: Str {
  host          | `{{Host}}`       | "[Host]"
  padded        | `{{ Old hôte }}` | "[Old hôte]"
  escaped       | `{{{{`           | `{{`
  lone_brace    | `{ `             | `{ `
  stray_closing | `}}`             | `}}`
  stray_brace   | `}`              | `}`
  line          | "é\n"            | "é\n"
}

// The proofs start from what `parse` finds, so this doesn't ask it where the blanks are.
test "every blank that a lead types is found, and nothing else is" (fragments: List<Fragment>) {
  pieces = parse(fragments.map(it => it.typed).join(""))
  expect filled(pieces, name => "[{name}]") == fragments.map(it => it.shown).join("")
}
