import ./fixtures { passage, when }

fn printed(second: Passage, cell: Text) -> Text? {
  printed_paragraphs([passage(1, "Hi."), second, passage(3, "")], Mapping(["N"]), [cell], :first)
    ?.join(" ")
}

fn sent_to(condition: Condition, cells: [Text]) -> List<Text> {
  cells.filter(cell => printed(passage(2, "Yes.", only: condition), cell) == "Hi. Yes.")
}

test "the first page took 2E1 for 20, and €20.000 too" {
  cells: List<Text> = ["1E1", "2E1", "€20.000", "3E1"]
  expect sent_to(when("N", :equals, each("20", "2e1")), cells) == ["2E1", "€20.000"]
  expect sent_to(when("N", :differs, "20"), cells) == ["1E1", "3E1"]
  expect sent_to(when("N", :above, "20"), cells) == ["3E1"]
  expect sent_to(when("N", :at_least, "€20.000"), cells) == ["2E1", "€20.000", "3E1"]
  expect sent_to(when("N", :below, "20"), cells) == ["1E1"]
  expect sent_to(when("N", :at_most, "20"), cells) == ["1E1", "2E1", "€20.000"]
  expect sent_to(when("N", :contains, "20"), cells) == ["€20.000"]
}

test "the first page took 0,00 for a word" {
  cells: List<Text> = ["0,00", "£0.00", "waived", ""]
  expect sent_to(when("N", :equals, "0"), cells) == ["£0.00"]
  expect sent_to(when("N", :differs, "0"), cells) == ["0,00", "waived", ""]
  expect sent_to(when("N", :differs, "Waived"), cells) == ["0,00", "£0.00", ""]
}

test "the first page combined its rules as this one does" {
  rules = when("N", :above, "10").rules + when("N", :contains, "E").rules
  cells: List<Text> = ["5", "1E0", "20", "2E1"]
  expect sent_to(Condition { rules, joiner: :all_of }, cells) == ["2E1"]
  expect sent_to(Condition { rules, joiner: :any_of }, cells) == ["1E0", "20", "2E1"]
  expect sent_to(Condition { joiner: :any_of }, cells) == cells
}

test "the first page counted a plural loosely, but printed no gap" {
  boats = passage(2, `{N: a boat / # boats}`)
  expect printed(boats, each("1", "1E0", "€1.000")) == "Hi. a boat"
  expect printed(boats, "2E1") == "Hi. 2E1 boats"
  expect printed(boats, "two") is none and printed(passage(2, `{N}`), "") is none
}

test "the first page printed no empty or undecided letter" {
  expect printed(passage(2, "Yes.", only: when("N", :above, "0")), each("0,00", "#REF!")) is none
  expect printed_paragraphs([passage(1, "")], Mapping([]), [], :first) is none
}
