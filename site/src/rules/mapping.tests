test "a blank finds the column of its own name" {
  mapping = Mapping(["Name", "Town"])
  expect mapping.value(Blank("town"), ["Ada", "Ely"]) == "Ely"
  expect mapping.value(Blank("Fee"), ["Ada", "Ely"]) is none
}

test "choices follow their columns into a new table" {
  var mapping = Mapping(["Name", "Town"])
  mapping.set(Blank("Who"), :column(0))
  mapping.set(Blank("Where"), :column(1))
  mapping.set(Blank("Year"), :fixed("2027"))
  mapping.set(Blank("Fee"), :fixed("£5"))

  next = mapping.carried_over(["Name", "Town"], ["Fee", "NAME"])
  cells: List<Text> = ["£9", "Ada"]
  expect next.value(Blank("Who"), cells) == "Ada"
  expect next.value(Blank("Where"), cells) is none
  expect next.value(Blank("Year"), cells) == "2027"
  expect next.value(Blank("Fee"), cells) == "£9"
}

test "words that stood in for a column still do when the table is pasted again" {
  var mapping = Mapping(["Name", "Fee"])
  mapping.set(Blank("Fee"), :fixed("£60"))
  next = mapping.carried_over(["Name", "Fee"], ["Name", "Fee"])
  expect next.value(Blank("Fee"), ["Ada", "£50"]) == "£60"
}

test "an added column is taken only by a blank of its name that has no source" {
  var mapping = Mapping(["Name"])
  mapping.set(Blank("Who"), :column(0))
  mapping.set(Blank("Fee"), :fixed("£5"))

  next = mapping.with_columns(["Who", "Fee", "PHONE"], 1)
  cells: List<Text> = ["Ada", "Dr", "£9", "555"]
  expect ["Name", "Who", "Fee", "Phone"].filter_map(name => next.value(Blank(name), cells))
    == ["Ada", "Ada", "£5", "555"]
}
