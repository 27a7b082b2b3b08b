import json
import ./fixtures { cells_of, first_pages_save, mailing_of, passage, stages, when }
import ./pile { letters_to_print, letters_to_send }
import ./templates { Template }

fn printed(second: Passage, cell: Text) -> Text? {
  printed_paragraphs([passage(1, "Hi."), second, passage(3, "")], Mapping(["N"]), [cell], :first)
    ?.join(" ")
}

fn sent_to(condition: Condition, cells: [Text]) -> List<Text> {
  cells.filter(cell => printed(passage(2, "Yes.", only: condition), cell) == "Hi. Yes.")
}

test "the first page took 2E1 for 20, and €20.000 too" {
  cells: List<Text> = ["1E1", "2E1", "€20.000", "3E1"]
  expect sent_to(when("N", :equals, each("20", "2e1")), cells) == ["2E1", "€20.000"]
  expect sent_to(when("N", :differs, "20"), cells) == ["1E1", "3E1"]
  expect sent_to(when("N", :above, "20"), cells) == ["3E1"]
  expect sent_to(when("N", :at_least, "€20.000"), cells) == ["2E1", "€20.000", "3E1"]
  expect sent_to(when("N", :below, "20"), cells) == ["1E1"]
  expect sent_to(when("N", :at_most, "20"), cells) == ["1E1", "2E1", "€20.000"]
  expect sent_to(when("N", :contains, "20"), cells) == ["€20.000"]
}

test "the first page took 0,00 for a word" {
  cells: List<Text> = ["0,00", "£0.00", "waived", ""]
  expect sent_to(when("N", :equals, "0"), cells) == ["£0.00"]
  expect sent_to(when("N", :differs, "0"), cells) == ["0,00", "waived", ""]
  expect sent_to(when("N", :differs, "Waived"), cells) == ["0,00", "£0.00", ""]
}

test "the first page combined its rules as this one does" {
  rules = when("N", :above, "10").rules + when("N", :contains, "E").rules
  cells: List<Text> = ["5", "1E0", "20", "2E1"]
  expect sent_to(Condition { rules, joiner: :all_of }, cells) == ["2E1"]
  expect sent_to(Condition { rules, joiner: :any_of }, cells) == ["1E0", "20", "2E1"]
  expect sent_to(Condition { joiner: :any_of }, cells) == cells
}

test "the first page counted a plural loosely, but printed no gap" {
  boats = passage(2, `{N: a boat / # boats}`)
  expect printed(boats, each("1", "1E0", "€1.000")) == "Hi. a boat"
  expect printed(boats, "2E1") == "Hi. 2E1 boats"
  expect printed(boats, "two") is none and printed(passage(2, `{N}`), "") is none
}

test "the first page printed no empty or undecided letter" {
  expect printed(passage(2, "Yes.", only: when("N", :above, "0")), each("0,00", "#REF!")) is none
  expect printed_paragraphs([passage(1, "")], Mapping([]), [], :first) is none
}

// Loads what a page without digests saved, once it had printed everyone's letter.
fn printed_long_ago(second: Passage, lines: [Str]) -> Mailing {
  mailing = mailing_of([passage(1, `Dear {Name},`), second], lines)
  var saved = mailing.stand_in()
  saved.proofread = mailing.members.flat_map(member => mailing.letter(member).wordings())
  for edit member in saved.members { member.stage = :printed }

  json.decode<Mailing>(json.encode(saved).replace(`,"has_strict_numbers":true`, ""))
}

test "an old save keeps its marks, even through an edit and a reload" {
  var mailing = printed_long_ago(passage(2, "Pay."), ["Name", "Ada", "Bo"])
  expect stages(mailing) == [:printed, :printed]
  mailing.edit_passage(1, Template("Pay."), when("Name", :equals, "Bo"))
  mailing = json.decode<Mailing>(json.encode(mailing))
  mailing.approve(1)
  expect stages(mailing) == [:approved, :printed]
}

test "an old save's letter prints again if the rules for numbers have changed it" {
  berth = passage(2, "Move up.", only: when("Berth", :equals, "20"))
  var mailing = printed_long_ago(berth, ["Name,Berth", "Ada,20", "Bo,2E1", "Cy,3E1"])
  expect stages(mailing) == [:printed, :approved, :printed]
  mailing.mark_printed(letters_to_send(mailing))
  expect letters_to_print(json.decode<Mailing>(json.encode(mailing))).is_empty()
}

test "an old save's letter that now needs repair prints again only if the repair changes it" {
  patron = passage(2, "Patron.", only: when("Gift", :at_least, "1000"))
  var mailing = printed_long_ago(patron, ["Name,Gift", "Ada,€1.200", "Bo,€1.200"])
  expect stages(mailing) == [:unapproved, :unapproved]
  mailing.edit_member(0, cells_of("Ada,€1200"))
  mailing.edit_member(1, cells_of("Bo,€1.20"))
  mailing.approve(0)
  expect stages(mailing) == [:approved, :printed]
}

test "a save's plural with a bar holds its letters back, and what they said is remembered" {
  plural = `{N: one child / # children}.`
  only = when("Berth", :differs, "20")
  var mailing = mailing_of(
    [passage(1, `Dear {Name},`), passage(2, plural, only: only)],
    ["Name,N,Berth", "Ada,1,2E1", "Bo,2,5", "Cy,,20"],
  )
  for at in [0, 1] { mailing.approve(at) }
  mailing.mark_printed(letters_to_send(mailing))
  mailing = json.decode<Mailing>(json.encode(mailing).replace("# children", "# children | none"))
  expect stages(mailing) == [:unapproved, :unapproved, :printed]

  // Ada's letter was right, and Bo's had the notation in it.
  mailing.edit_passage(1, Template(plural), only)
  for at in [0, 1] { mailing.approve(at) }
  expect stages(mailing) == [:printed, :approved, :printed]
}

test "the text that the old page saved still opens, with its marks" {
  expect stages(json.decode<Mailing>(first_pages_save)) == [:printed, :approved, :unapproved]
}

test "an older save's cells count as having come from the table" {
  text = `{"columns":["Name"],"members":[{"id":7,"cells":["Ada"],"stage":"unapproved"},`
    + `{"id":2,"cells":["Bo"],"stage":"unapproved"}],"passages":[],"mapping":{"sources":{}},`
    + `"proofread":[],"has_strict_numbers":true}`
  mailing = json.decode<Mailing>(text)
  expect mailing.members.flat_map(it => it.unedited_cells()) == ["Ada", "Bo"]
  expect mailing.removed.is_empty() and mailing.last_id == 7
}
