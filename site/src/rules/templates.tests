test "blanks, fallbacks and plurals are told apart" {
  expect parse(`Dear {Name}, {Known as | friend}{Boats: a boat / # boats}`) == [
    :words("Dear "),
    :blank(Blank("Name")),
    :words(", "),
    :fallback(Blank("Known as"), "friend"),
    :plural(Blank("Boats"), "a boat", "# boats"),
  ]
}

test "a fallback may have a colon or a slash in it" {
  expect parse(`{Time | 9:30 and/or later}`) == [:fallback(Blank("Time"), "9:30 and/or later")]
}

test "a blank's key ignores capitals and spaces at its ends" {
  expect Blank(" PRÉNOM ").key == Blank("prénom").key
}

test "braces that can't be read are a slip" {
  text = each(`{Name`, `}`, `{}`, `{ | friend}`, `{Name|}`, `{N: boat}`, `{N: /s}`, `{N: a/b/c}`)
  expect parse(text) == [:slip(text)]
}

test "an unclosed brace doesn't swallow the next blank or line" {
  expect parse(`{First {Last}`) == [:slip(`{First `), :blank(Blank("Last"))]
  expect parse("\{First\nhello") == [:slip(`{First`), :words("\nhello")]
}

const fragments: List<Text> = [`{`, `}`, "|", ":", "/", "#", "é", " ", "\n", "Name"]

test "no brace ever passes as ordinary words" (picks: List<u8>) {
  source = picks.map(pick => fragments[Int(pick) % fragments.size]).join("")
  for piece in parse(source) {
    if piece is :words(text) { expect not text.has('{') and not text.has('}') }
  }
}

test "only an unclosed blank is being typed" {
  expect blank_being_typed(`Hi {First n, {Last}`, 11) == "First n"
  expect blank_being_typed(each(`Hi {First name}`, `Hi {A} there`, `Hi {A | friend`, "short"), 11)
    is none
}
