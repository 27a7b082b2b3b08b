import ./conditions { Test }
import ./fixtures { lines_of, passage, when }

fn letter(passages: [Passage], name: Str, boats: Str) -> Letter {
  compose(passages, Mapping(["Name", "Boats"]), [name, boats])
}

fn problems(letter: Letter) -> List<Text> { letter.gaps().map(gap => gap.message()) }

test "a letter has the passages whose conditions its member meets" {
  passages = [passage(1, `Dear {Name},`), passage(2, "Racks", only: when("Boats", :above, "0"))]
  expect lines_of(letter(passages, "Ada", "2")) == ["Dear Ada,", "Racks"]
  expect lines_of(letter(passages, "Bo", "0")) == ["Dear Bo,"]
}

test "a fallback stands in for an empty cell, but not for a broken or unmapped one" {
  passages = [passage(1, `Dear {Name | member},`)]
  expect lines_of(letter(passages, "Ada", "")) == ["Dear Ada,"]
  expect lines_of(letter(passages, "\u{a0}", "")) == ["Dear member,"]
  expect problems(letter(passages, "#REF!", "")) == ["Name is a spreadsheet error"]
  expect problems(letter([passage(1, `{Nmae | member}`)], "Ada", "")) == ["Nmae has no column"]
}

test "a plural follows its number, and zero is a wording of its own" {
  passages = [passage(1, `{Boats: a boat / # boats}`)]
  letters = ["0", "1", "1.0", "1.5", "2"].map(boats => letter(passages, "Ada", boats))
  expect letters.flat_map(lines_of) == ["0 boats", "a boat", "a boat", "1.5 boats", "2 boats"]
  expect letters.map(it => it.paragraphs[0].wording.turns[0]) == [:zero, :one, :one, :many, :many]
}

test "every kind of gap holds a letter back, and is listed once" {
  held = letter([passage(1, `{Name} {Name} {Boats: a / b} {Town} {oops`)], "", "two")
  expect not held.is_complete()
  expect problems(held) == [
    "Name is empty",
    "Boats isn’t a number",
    "Town has no column",
    "“\{oops” isn’t a proper blank",
  ]
}

test "an empty cell doesn't matter to someone who isn't sent its passage" {
  passages = [passage(1, "Hello"), passage(2, `{Name}`, only: when("Boats", :above, "0"))]
  expect letter(passages, "", "0").is_complete()
  expect not letter(passages, "", "1").is_complete()
}

test "a condition that can't be judged holds the letter back" {
  held = letter([passage(1, "Racks", only: when("Boats", :above, "0"))], "Ada", "some")
  expect held.contains(1) and not held.is_complete()
  expect problems(held) == ["Boats isn’t a number"]
}

test "a letter with nothing in it isn't complete" {
  expect not letter([passage(1, " \n")], "Ada", "1").is_complete()
}

test "a paragraph prints with all its blanks filled, or not at all" {
  passages = [passage(1, `{Name | friend}, you have {Boats: a boat / # boats} ({Boats}).`)]
  expect letter(passages, "Zoë", "2").paragraphs[0].finished_text() == "Zoë, you have 2 boats (2)."
  expect letter(passages, "", "1").paragraphs[0].finished_text() == "friend, you have a boat (1)."
  expect letter(passages, "Zoë", "two").paragraphs[0].finished_text() is none
}

test "a name that shows nothing, or a date that didn't fit its column, holds the letter back" {
  passages = [passage(1, `Dear {Name},`)]
  expect problems(letter(passages, "\u{1a}", "")) == ["Name is empty"]
  expect problems(letter([passage(1, "\{Name | \u{1a}}")], "", "")) == ["Name is empty"]
  expect problems(letter(passages, "########", "")) == ["Name is a spreadsheet error"]
}

test "braces in a cell aren't a blank" {
  expect lines_of(letter([passage(1, `Dear {Name},`)], `{Boats}`, "2")) == [`Dear {Boats},`]
}

// What each member gets after a greeting, or why their letter waits for repair.
fn outcomes(second: Passage, column: Text, cells: [Text]) -> List<Text> {
  cells.map(cell => {
    letter = compose([passage(1, "Hello."), second], Mapping([column]), [cell])
    letter.gaps().first()?.message() else lines_of(letter).join(" ")
  })
}

test "a member who owes 0,00 isn't told that she owes money" {
  arrears = passage(2, `You owe {Owed}.`, only: when("Owed", :differs, "0"))
  expect outcomes(arrears, "Owed", ["0,00", "£0.00", "£12.50", "waived"])
    == ["Owed isn’t a number", "Hello.", "Hello. You owe £12.50.", "Hello. You owe waived."]
}

test "a gift of €1.200 or 2E3 waits for repair" {
  patron = passage(2, "Patron.", only: when("Gift", :at_least, "1000"))
  expect outcomes(patron, "Gift", ["€1.200", "2E3", "€1,200", "1.200"])
    == ["Gift isn’t a number", "Gift isn’t a number", "Hello. Patron.", "Hello."]
}

test "berth 2E1 isn't berth 20, and needs no repair" {
  berth = passage(2, "Move up.", only: when("Berth", :equals, "20"))
  expect outcomes(berth, "Berth", ["20", "2E1"]) == ["Hello. Move up.", "Hello."]
}

test "an amount is a number with a no-break space, just when it is with an ordinary one" {
  patron = passage(2, "Patron.", only: when("Gift", :at_least, "100"))
  gifts: List<Text> = ["100 €", "100\u{a0}€", "100\u{202f}€", "£\u{a0}12", "1\u{a0}200"]
  expect outcomes(patron, "Gift", gifts)
    == ["Hello. Patron.", "Hello. Patron.", "Hello. Patron.", "Hello.", "Gift isn’t a number"]
}

const spaces =
  "\t\n\u{b}\u{85}\u{a0}\u{1680}\u{2002}\u{2007}\u{2009}\u{2028}\u{202f}\u{205f}\u{3000}"

const zero_width_spaces = "\u{200b}\u{feff}"

// Each _ is a place for a space. The last four are no numbers, whatever is there.
const amounts: List<Text> = [
  "_1_", "1_€", "£_12", "-$_1,200.50_", "_¥_0", "1_200", "-_£5", "1.200_€", "0,00_€",
]

// Which passages the member gets and how they turn out, or none if the letter waits for repair.
fn turnout(second: Passage, cell: Text) -> List<Wording>? {
  letter = compose([passage(1, "Hello."), second], Mapping(["N"]), [cell])
  if letter.is_complete() { letter.wordings() } else { none }
}

test "any kind of space does as an ordinary one does, in a cell, a rule or a count" (
  picks: (u8, u8),
) {
  (amount, limit) = (amounts[Int(picks.0) % amounts.size], amounts[Int(picks.1) % amounts.size])
  for space in "{spaces}{zero_width_spaces}".chars {
    (odd, plain) = (amount.replace("_", "{space}"), amount.replace("_", " "))
    boats = passage(2, `{N: a boat / # boats}`)
    expect turnout(boats, odd) == turnout(boats, plain)

    // To the rules for words, a space of no width isn't there at all.
    for test in Test.all.filter(it => it.is_numeric or space.is_space()) {
      odd_rule = passage(2, "Yes.", only: when("N", test, limit.replace("_", "{space}")))
      plain_rule = passage(2, "Yes.", only: when("N", test, limit.replace("_", " ")))
      expect turnout(plain_rule, odd) == turnout(plain_rule, plain)
      expect turnout(odd_rule, plain) == turnout(plain_rule, plain)
    }
  }
}
