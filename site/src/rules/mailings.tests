import json
import ./fixtures { approved_club, cells_of, club, lines_of, mailing_of, passage, stages, when }
import ./members { Stage }
import ./pile { letters_to_print, letters_to_send }

fn approved(mailing: Mailing) -> List<Text> {
  mailing.members.filter(member => member.is_approved()).map(member => member.cells[0])
}

test "a sample approves the complete letters that have no other wording" {
  var mailing = club()
  mailing.approve(2)
  expect letters_to_print(mailing).map(letter => lines_of(letter).join(" "))
    == ["Dear Ada,", "Dear Cy, You have 2 racks. Thank you.", "Dear Di, Thank you."]
}

test "an incomplete letter can't be approved, and vouches for no other" {
  var mailing = club()
  mailing.approve(4)
  expect approved(mailing).is_empty()
}

test "new words withdraw approval from all who get the passage, even if theirs read the same" {
  var mailing = approved_club()
  mailing.edit_passage(
    1,
    Template(`You have {Boats: one rack / # racks}.`),
    when("Boats", :above, "0"),
  )
  expect approved(mailing) == ["Ada", "Di"]
  mailing.approve(1)
  expect approved(mailing) == ["Ada", "Bo", "Di"]
}

test "a new condition withdraws approval from those who lose the passage and those who gain it" {
  var mailing = approved_club()
  mailing.edit_passage(2, Template("Thank you."), when("Name", :equals, "Ada"))
  expect approved(mailing) == ["Bo"]
}

test "an edit that changes nothing withdraws nothing" {
  var mailing = approved_club()
  mailing.edit_passage(2, Template("Thank you."), when("Role", :filled))
  expect approved(mailing) == ["Ada", "Bo", "Cy", "Di"]
}

test "adding an empty passage or renaming one withdraws nothing" {
  var mailing = approved_club()
  mailing.add_passage(1)
  expect mailing.passages.map(it => it.id) == [1, 4, 2, 3]
  mailing.rename_passage(0, "Hello")
  expect approved(mailing) == ["Ada", "Bo", "Cy", "Di"]
}

test "removing a passage withdraws approval from those who had it" {
  var mailing = approved_club()
  mailing.remove_passage(2)
  expect approved(mailing) == ["Ada", "Bo"]
}

test "moving a passage withdraws approval only where the order changes" {
  var mailing = approved_club()
  mailing.move_passage(1, 2)
  expect approved(mailing) == ["Ada", "Bo", "Di"]
}

test "remapping a blank has its passages read again" {
  var mailing = approved_club()
  mailing.map_blank(Blank("Boats"), :column(1))
  expect approved(mailing).size == 4
  mailing.map_blank(Blank("Boats"), :fixed("2"))
  expect approved(mailing).is_empty()
  expect mailing.proofread.map(wording => wording.passage) == [1, 3]
}

test "remapping a blank that only a condition uses withdraws the letters that change" {
  var mailing = approved_club()
  mailing.map_blank(Blank("Role"), :fixed("helper"))
  expect approved(mailing) == ["Cy", "Di"]
}

test "editing a row withdraws its approval only if its letter changes" {
  var mailing = approved_club()
  mailing.edit_member(0, cells_of("Adah,0,"))
  mailing.edit_member(3, cells_of("Di,0,captain"))
  expect approved(mailing) == ["Bo", "Cy", "Di"]
}

test "a new table starts the proofreading over" {
  var mailing = approved_club()
  mailing.replace_table(cells_of("Role,Boats,Name"), [cells_of(",0,Eve"), cells_of("cox,0,Flo")])
  mailing.approve(0)
  expect letters_to_print(mailing).flat_map(lines_of) == ["Dear Eve,"]
}

test "a row that moves to an unread wording loses its approval, though its text is the same" {
  var mailing = mailing_of([passage(1, `{Boats: boat / boats}`)], ["Boats", "0"])
  mailing.approve(0)
  expect approved(mailing) == ["0"]
  mailing.edit_member(0, cells_of("2"))
  expect approved(mailing).is_empty()
}

test "approving more letters leaves the printed ones printed, and the new ones to print" {
  var mailing = club()
  mailing.approve(2)
  mailing.mark_printed(letters_to_send(mailing))
  mailing.approve(1)
  expect stages(mailing) == [:printed, :approved, :printed, :printed, :unapproved]
  expect letters_to_print(mailing).flat_map(lines_of) == ["Dear Bo,", "You have a rack."]
}

test "removing a member takes their letter off the pile, and leaves the others' marks" {
  var mailing = approved_club()
  mailing.remove_member(1)
  expect letters_to_print(mailing).map(it => lines_of(it)[0])
    == ["Dear Ada,", "Dear Cy,", "Dear Di,"]
  mailing.mark_printed(letters_to_send(mailing))
  mailing.remove_member(0)
  expect stages(mailing) == [:printed, :printed, :unapproved]
}

test "a printed letter that loses its approval is printed again only if it reads differently" {
  var mailing = approved_club()
  mailing.mark_printed(letters_to_send(mailing))
  mailing.edit_passage(
    1,
    Template(`You have {Boats: one rack / # racks}.`),
    when("Boats", :above, "0"),
  )
  expect stages(mailing) == [:printed, :unapproved, :unapproved, :printed, :unapproved]
  mailing.approve(1)
  mailing.approve(2)
  expect stages(mailing) == [:printed, :approved, :printed, :printed, :unapproved]
  expect letters_to_print(mailing).flat_map(lines_of) == ["Dear Bo,", "You have one rack."]
}

test "putting letters back leaves the marks of those that weren't counted as printed" {
  var mailing = approved_club()
  mailing.mark_printed(letters_to_send(mailing))
  mailing.edit_member(0, cells_of("Adah,0,"))
  mailing.approve(0)
  mailing.edit_member(1, cells_of("Bob,1,"))
  mailing.put_back()
  mailing.edit_member(0, cells_of("Ada,0,"))
  mailing.edit_member(1, cells_of("Bo,1,"))
  mailing.approve(0)
  expect stages(mailing) == [:printed, :printed, :approved, :approved, :unapproved]
}

test "5,000 long letters' marks take little room in a save" {
  var mailing = Mailing([passage(1, `Dear {Name}, ` + "Please renew. ".repeat(150))])
  mailing.replace_table(["Name"], List.filled_by(5000, at => cells_of("Member {at}")))
  mailing.approve(0)
  unprinted = json.encode(mailing).size
  mailing.mark_printed(letters_to_send(mailing))
  expect json.encode(mailing).size <= unprinted

  mailing.edit_passage(0, copy mailing.passages[0].template, when("Name", :filled))
  expect json.encode(mailing).size < unprinted + 5000 * 50
  mailing = json.decode<Mailing>(json.encode(mailing))
  mailing.approve(0)
  expect stages(mailing) == List.filled(5000, Stage.printed)
}

test "an edited row remembers what its table said, until it's edited back" {
  var mailing = club()
  for line in ["Adah,0,", "Adah,1,"] {
    mailing.edit_member(0, cells_of(line))
    mailing = json.decode<Mailing>(json.encode(mailing))
    expect mailing.members[0].unedited_cells() == cells_of("Ada,0,")
  }

  mailing.edit_member(0, cells_of("Ada,0,"))
  expect mailing == club()
}

test "a removed member and their number are remembered, until a new table is pasted" {
  var mailing = club()
  mailing.remove_member(4)
  mailing = json.decode<Mailing>(json.encode(mailing))
  expect mailing.removed.map(it => it.cells) == [cells_of(",3,")] and mailing.last_id == 5
  mailing.replace_table(["Name"], [cells_of("Eve")])
  expect mailing.removed.is_empty() and mailing.last_id == 1
}

test "new cells withdraw just the letters that change, and the last print is remembered" {
  var mailing = approved_club()
  mailing.mark_printed(letters_to_send(mailing))
  for name in ["Adah", "Ada"] {
    lines: List<Text> = ["{name},0,,1", "Bo,1,,2", "Cy,2,captain,3", "Di,0,coach,4", "Eve,3,,5"]
    listings = lines.map(line => Listing { cells: cells_of(line), unedited: cells_of(line) })
    mailing.relist(if name == "Adah" { ["Phone"] } else { [] }, listings)
    expect stages(mailing) == [:unapproved, :printed, :printed, :printed, :unapproved]
  }

  mailing.approve(0)
  expect stages(mailing) == [:printed, :printed, :printed, :printed, :approved]
  expect mailing.columns == cells_of("Name,Boats,Role,Phone")
}

test "someone who is admitted waits, and doesn't get the number of anyone who has gone" {
  var mailing = approved_club()
  mailing.remove_member(4)
  mailing.dismiss(Set.of([2, 4]))
  mailing.admit([cells_of("Di,0,coach"), cells_of("Eve,0,")])
  expect mailing.members.map(it => it.id) == [1, 3, 6, 7] and approved(mailing) == ["Ada", "Cy"]
  expect mailing.removed.map(it => it.id) == [5]
}
