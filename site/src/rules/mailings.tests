import json
import ./fixtures {
  approved_club, cells_of, club, first_pages_save, lines_of, mailing_of, passage, stages, when,
}
import ./members { Stage }
import ./pile { letters_to_print, letters_to_send }

fn approved(mailing: Mailing) -> List<Text> {
  mailing.members.filter(member => member.is_approved()).map(member => member.cells[0])
}

test "a sample approves the complete letters that have no other wording" {
  var mailing = club()
  mailing.approve(2)
  expect letters_to_print(mailing).map(letter => lines_of(letter).join(" "))
    == ["Dear Ada,", "Dear Cy, You have 2 racks. Thank you.", "Dear Di, Thank you."]
}

test "an incomplete letter can't be approved, and vouches for no other" {
  var mailing = club()
  mailing.approve(4)
  expect approved(mailing).is_empty()
}

test "new words withdraw approval from all who get the passage, even if theirs read the same" {
  var mailing = approved_club()
  mailing.edit_passage(
    1,
    Template(`You have {Boats: one rack / # racks}.`),
    when("Boats", :above, "0"),
  )
  expect approved(mailing) == ["Ada", "Di"]
  mailing.approve(1)
  expect approved(mailing) == ["Ada", "Bo", "Di"]
}

test "a new condition withdraws approval from those who lose the passage and those who gain it" {
  var mailing = approved_club()
  mailing.edit_passage(2, Template("Thank you."), when("Name", :equals, "Ada"))
  expect approved(mailing) == ["Bo"]
}

test "an edit that changes nothing withdraws nothing" {
  var mailing = approved_club()
  mailing.edit_passage(2, Template("Thank you."), when("Role", :filled))
  expect approved(mailing) == ["Ada", "Bo", "Cy", "Di"]
}

test "adding an empty passage or renaming one withdraws nothing" {
  var mailing = approved_club()
  mailing.add_passage(1)
  expect mailing.passages.map(it => it.id) == [1, 4, 2, 3]
  mailing.rename_passage(0, "Hello")
  expect approved(mailing) == ["Ada", "Bo", "Cy", "Di"]
}

test "removing a passage withdraws approval from those who had it" {
  var mailing = approved_club()
  mailing.remove_passage(2)
  expect approved(mailing) == ["Ada", "Bo"]
}

test "moving a passage withdraws approval only where the order changes" {
  var mailing = approved_club()
  mailing.move_passage(1, 2)
  expect approved(mailing) == ["Ada", "Bo", "Di"]
}

test "remapping a blank has its passages read again" {
  var mailing = approved_club()
  mailing.map_blank(Blank("Boats"), :column(1))
  expect approved(mailing).size == 4
  mailing.map_blank(Blank("Boats"), :fixed("2"))
  expect approved(mailing).is_empty()
  expect mailing.proofread.map(wording => wording.passage) == [1, 3]
}

test "remapping a blank that only a condition uses withdraws the letters that change" {
  var mailing = approved_club()
  mailing.map_blank(Blank("Role"), :fixed("helper"))
  expect approved(mailing) == ["Cy", "Di"]
}

test "editing a row withdraws its approval only if its letter changes" {
  var mailing = approved_club()
  mailing.edit_member(0, cells_of("Adah,0,"))
  mailing.edit_member(3, cells_of("Di,0,captain"))
  expect approved(mailing) == ["Bo", "Cy", "Di"]
}

test "a new table starts the proofreading over" {
  var mailing = approved_club()
  mailing.replace_table(cells_of("Role,Boats,Name"), [cells_of(",0,Eve"), cells_of("cox,0,Flo")])
  mailing.approve(0)
  expect letters_to_print(mailing).flat_map(lines_of) == ["Dear Eve,"]
}

test "a row that moves to an unread wording loses its approval, though its text is the same" {
  var mailing = mailing_of([passage(1, `{Boats: boat / boats}`)], ["Boats", "0"])
  mailing.approve(0)
  expect approved(mailing) == ["0"]
  mailing.edit_member(0, cells_of("2"))
  expect approved(mailing).is_empty()
}

// Earlier pages took these cells for good ones, and saved their letters as approved.
test "a save with a cell that's no longer trusted loses that approval, and nothing else" {
  (name, boats) = each(
    ("\u{1a}", "2"),
    ("########", "2"),
    ("Cy", "0,500"),
    ("#N/A\u{200b}", "2"),
    ("#BEZUG!", "2"),
    ("Cy", "2E0"),
    ("Cy", "€2.000"),
  )
  var saved = approved_club().stand_in()
  saved.members[2].cells = [name, boats, "cox"]
  loaded = json.try_decode<Mailing>(json.encode(saved))
  saved.members[2].stage = :unapproved
  expect loaded?.stand_in() == saved
}

test "approving more letters leaves the printed ones printed, and the new ones to print" {
  var mailing = club()
  mailing.approve(2)
  mailing.mark_printed(letters_to_send(mailing))
  mailing.approve(1)
  expect stages(mailing) == [:printed, :approved, :printed, :printed, :unapproved]
  expect letters_to_print(mailing).flat_map(lines_of) == ["Dear Bo,", "You have a rack."]
}

test "removing a member takes their letter off the pile, and leaves the others' marks" {
  var mailing = approved_club()
  mailing.remove_member(1)
  expect letters_to_print(mailing).map(it => lines_of(it)[0])
    == ["Dear Ada,", "Dear Cy,", "Dear Di,"]
  mailing.mark_printed(letters_to_send(mailing))
  mailing.remove_member(0)
  expect stages(mailing) == [:printed, :printed, :unapproved]
}

// With the greeting's id, the thanks would pass as read along with the greeting.
test "a save in which two passages share an id is refused" {
  var saved = mailing_of(
    [passage(1, "Hello"), passage(2, "Thanks", only: when("Role", :filled))],
    ["Role", "", "cox"],
  ).stand_in()
  expect json.try_decode<Mailing>(json.encode(saved)) is not none
  saved.passages[1].id = 1
  expect json.try_decode<Mailing>(json.encode(saved)) is none
}

test "a save in which two members share an id is refused" {
  var saved = club().stand_in()
  saved.members.reverse()
  expect json.try_decode<Mailing>(json.encode(saved)) is not none
  saved.members[0].id = 1
  expect json.try_decode<Mailing>(json.encode(saved)) is none
}

test "a printed letter that loses its approval is printed again only if it reads differently" {
  var mailing = approved_club()
  mailing.mark_printed(letters_to_send(mailing))
  mailing.edit_passage(
    1,
    Template(`You have {Boats: one rack / # racks}.`),
    when("Boats", :above, "0"),
  )
  expect stages(mailing) == [:printed, :unapproved, :unapproved, :printed, :unapproved]
  mailing.approve(1)
  mailing.approve(2)
  expect stages(mailing) == [:printed, :approved, :printed, :printed, :unapproved]
  expect letters_to_print(mailing).flat_map(lines_of) == ["Dear Bo,", "You have one rack."]
}

test "putting letters back leaves the marks of those that weren't counted as printed" {
  var mailing = approved_club()
  mailing.mark_printed(letters_to_send(mailing))
  mailing.edit_member(0, cells_of("Adah,0,"))
  mailing.approve(0)
  mailing.edit_member(1, cells_of("Bob,1,"))
  mailing.put_back()
  mailing.edit_member(0, cells_of("Ada,0,"))
  mailing.edit_member(1, cells_of("Bo,1,"))
  mailing.approve(0)
  expect stages(mailing) == [:printed, :printed, :approved, :approved, :unapproved]
}

// Loads what a page without digests saved, once it had printed everyone's letter.
fn printed_long_ago(second: Passage, lines: [Str]) -> Mailing {
  mailing = mailing_of([passage(1, `Dear {Name},`), second], lines)
  var saved = mailing.stand_in()
  saved.proofread = mailing.members.flat_map(member => mailing.letter(member).wordings())
  for edit member in saved.members { member.stage = :printed }

  json.decode<Mailing>(json.encode(saved).replace(`,"has_strict_numbers":true`, ""))
}

test "an old save keeps its marks, even through an edit and a reload" {
  var mailing = printed_long_ago(passage(2, "Pay."), ["Name", "Ada", "Bo"])
  expect stages(mailing) == [:printed, :printed]
  mailing.edit_passage(1, Template("Pay."), when("Name", :equals, "Bo"))
  mailing = json.decode<Mailing>(json.encode(mailing))
  mailing.approve(1)
  expect stages(mailing) == [:approved, :printed]
}

test "an old save's letter prints again if the rules for numbers have changed it" {
  berth = passage(2, "Move up.", only: when("Berth", :equals, "20"))
  var mailing = printed_long_ago(berth, ["Name,Berth", "Ada,20", "Bo,2E1", "Cy,3E1"])
  expect stages(mailing) == [:printed, :approved, :printed]
  mailing.mark_printed(letters_to_send(mailing))
  expect letters_to_print(json.decode<Mailing>(json.encode(mailing))).is_empty()
}

test "an old save's letter that now needs repair prints again only if the repair changes it" {
  patron = passage(2, "Patron.", only: when("Gift", :at_least, "1000"))
  var mailing = printed_long_ago(patron, ["Name,Gift", "Ada,€1.200", "Bo,€1.200"])
  expect stages(mailing) == [:unapproved, :unapproved]
  mailing.edit_member(0, cells_of("Ada,€1200"))
  mailing.edit_member(1, cells_of("Bo,€1.20"))
  mailing.approve(0)
  expect stages(mailing) == [:approved, :printed]
}

test "a save's plural with a bar holds its letters back, and what they said is remembered" {
  plural = `{N: one child / # children}.`
  only = when("Berth", :differs, "20")
  var mailing = mailing_of(
    [passage(1, `Dear {Name},`), passage(2, plural, only: only)],
    ["Name,N,Berth", "Ada,1,2E1", "Bo,2,5", "Cy,,20"],
  )
  for at in [0, 1] { mailing.approve(at) }
  mailing.mark_printed(letters_to_send(mailing))
  mailing = json.decode<Mailing>(json.encode(mailing).replace("# children", "# children | none"))
  expect stages(mailing) == [:unapproved, :unapproved, :printed]

  // Ada's letter was right, and Bo's had the notation in it.
  mailing.edit_passage(1, Template(plural), only)
  for at in [0, 1] { mailing.approve(at) }
  expect stages(mailing) == [:printed, :approved, :printed]
}

test "the text that the old page saved still opens, with its marks" {
  expect stages(json.decode<Mailing>(first_pages_save)) == [:printed, :approved, :unapproved]
}

test "5,000 long letters' marks take little room in a save" {
  var mailing = Mailing([passage(1, `Dear {Name}, ` + "Please renew. ".repeat(150))])
  mailing.replace_table(["Name"], List.filled_by(5000, at => cells_of("Member {at}")))
  mailing.approve(0)
  unprinted = json.encode(mailing).size
  mailing.mark_printed(letters_to_send(mailing))
  expect json.encode(mailing).size <= unprinted

  mailing.edit_passage(0, copy mailing.passages[0].template, when("Name", :filled))
  expect json.encode(mailing).size < unprinted + 5000 * 50
  mailing = json.decode<Mailing>(json.encode(mailing))
  mailing.approve(0)
  expect stages(mailing) == List.filled(5000, Stage.printed)
}

test "an edited row remembers what its table said, until it's edited back" {
  var mailing = club()
  for line in ["Adah,0,", "Adah,1,"] {
    mailing.edit_member(0, cells_of(line))
    mailing = json.decode<Mailing>(json.encode(mailing))
    expect mailing.members[0].unedited_cells() == cells_of("Ada,0,")
  }

  mailing.edit_member(0, cells_of("Ada,0,"))
  expect mailing == club()
}

test "a removed member and their number are remembered, until a new table is pasted" {
  var mailing = club()
  mailing.remove_member(4)
  mailing = json.decode<Mailing>(json.encode(mailing))
  expect mailing.removed.map(it => it.cells) == [cells_of(",3,")] and mailing.last_id == 5
  mailing.replace_table(["Name"], [cells_of("Eve")])
  expect mailing.removed.is_empty() and mailing.last_id == 1
}

test "an older save's cells count as having come from the table" {
  text = `{"columns":["Name"],"members":[{"id":7,"cells":["Ada"],"stage":"unapproved"},`
    + `{"id":2,"cells":["Bo"],"stage":"unapproved"}],"passages":[],"mapping":{"sources":{}},`
    + `"proofread":[],"has_strict_numbers":true}`
  mailing = json.decode<Mailing>(text)
  expect mailing.members.flat_map(it => it.unedited_cells()) == ["Ada", "Bo"]
  expect mailing.removed.is_empty() and mailing.last_id == 7
}

test "new cells withdraw just the letters that change, and the last print is remembered" {
  var mailing = approved_club()
  mailing.mark_printed(letters_to_send(mailing))
  for name in ["Adah", "Ada"] {
    lines: List<Text> = ["{name},0,,1", "Bo,1,,2", "Cy,2,captain,3", "Di,0,coach,4", "Eve,3,,5"]
    listings = lines.map(line => Listing { cells: cells_of(line), unedited: cells_of(line) })
    mailing.relist(if name == "Adah" { ["Phone"] } else { [] }, listings)
    expect stages(mailing) == [:unapproved, :printed, :printed, :printed, :unapproved]
  }

  mailing.approve(0)
  expect stages(mailing) == [:printed, :printed, :printed, :printed, :approved]
  expect mailing.columns == cells_of("Name,Boats,Role,Phone")
}

test "someone who is admitted waits, and doesn't get the number of anyone who has gone" {
  var mailing = approved_club()
  mailing.remove_member(4)
  mailing.dismiss(Set.of([2, 4]))
  mailing.admit([cells_of("Di,0,coach"), cells_of("Eve,0,")])
  expect mailing.members.map(it => it.id) == [1, 3, 6, 7] and approved(mailing) == ["Ada", "Cy"]
  expect mailing.removed.map(it => it.id) == [5]
}
