test "blanks, fallbacks and plurals are told apart" {
  expect parse(`Dear {Name}, {Known as | friend}{Boats: a boat / # boats}`) == [
    :words("Dear "),
    :blank(Blank("Name")),
    :words(", "),
    :fallback(Blank("Known as"), "friend"),
    :plural(Blank("Boats"), "a boat", "# boats"),
  ]
}

test "a fallback may have a colon or a slash in it" {
  expect parse(`{Time | 9:30 and/or later}`) == [:fallback(Blank("Time"), "9:30 and/or later")]
}

test "a blank's key ignores capitals and spaces at its ends" {
  expect Blank(" PRÉNOM ").key == Blank("prénom").key
}

test "braces that can't be read are a slip" {
  text = each(`{Name`, `}`, `{}`, `{ | friend}`, `{Name|}`, `{N: boat}`, `{N: /s}`, `{N: a/b/c}`)
  expect parse(text) == [:slip(text)]
}

test "a plural with a bar anywhere in it is a slip, and a fallback with one isn't" {
  text = each(`{N: a / b | c}`, `{N: a | c / b}`, `{N:| a / b}`, `{N: a / b|}`)
  expect parse(text) == [:slip(text)]
  expect parse(`{N | a: b / c | d}`) == [:fallback(Blank("N"), "a: b / c | d")]
}

test "an unclosed brace doesn't swallow the next blank or line" {
  expect parse(`{First {Last}`) == [:slip(`{First `), :blank(Blank("Last"))]
  expect parse("\{First\nhello") == [:slip(`{First`), :words("\nhello")]
}

const fragments: List<Text> = [`{`, `}`, "|", ":", "/", "#", "é", " ", "\n", "Name"]

test "no brace ever passes as ordinary words" (picks: List<u8>) {
  source = picks.map(pick => fragments[Int(pick) % fragments.size]).join("")
  for piece in parse(source) {
    if piece is :words(text) { expect not text.has('{') and not text.has('}') }
  }
}

test "only an unclosed blank is being typed" {
  expect blank_being_typed(`Hi {First n, {Last}`, 11) == "First n"
  expect blank_being_typed(each(`Hi {First name}`, `Hi {A} there`, `Hi {A | friend`, "short"), 11)
    is none
}

test "a blank has a line to itself whatever spaces are beside it" {
  source = "\n\{Name}\r\n \t\{ flat }\u{a0}\u{200b}\n\nand\n\{Name}"
  expect Template(source).lone_blanks.map(it => "{it.line} {it.blank}")
    == ["1 Name", "2 flat", "5 Name"]
}

test "a blank that shares its line, a fallback, a plural and a slip aren't lone blanks" {
  line = each(
    `{Flat},`,
    `c/o {Flat}`,
    `{Flat} {Flat}`,
    `{Flat | no}`,
    `{Flat: a / b}`,
    `{Flat`,
    `{Flat}}`,
  )
  expect Template("To\n{line}\nEly").lone_blanks.is_empty()
}

test "a passage without some of its lines reads as if it had been written so" {
  template = Template("\{A}\n\n  one\n\{B}\n\ntwo \n\{C}\n")
  expect template.pieces_without([]) == template.pieces
  expect template.pieces_without([3]) == Template("\{A}\n\n  one\n\ntwo \n\{C}").pieces
  expect template.pieces_without([0, 3, 6]) == [:words("one\n\ntwo")]
  expect Template("\{A}\n\n\{B}").pieces_without([0, 2]).is_empty()
}
