import json
import ./fixtures { cells_of, first_table, lines_of, passage, printed_four, roster_of }
import ./pile { letters_to_send }
import ./templates { Blank, Template }

const by_number = Choices { columns: ["No"] }
const by_name = Choices { columns: ["Name"] }

fn updated(mailing: Mailing, lines: [Str], choices: Choices = by_number) -> Mailing {
  Update(mailing, roster_of(lines), choices).after
}

fn listed(mailing: Mailing) -> List<Text> {
  mailing.members.map(it => "{it.id} {it.stage.name}: {it.cells.join(",")}")
}

test "members keep their places, and joiners go at the end in the table's order" {
  after = updated(printed_four(), ["name,NO", "Flo,9", "Di,4", "Ed,5", "Bob,2"])
  expect listed(after) == [
    "2 unapproved: 2,Bob,Bath,0",
    "4 printed: 4,Di,Ely,0",
    "5 unapproved: 9,Flo,,",
    "6 unapproved: 5,Ed,,",
  ]
  expect after.columns == cells_of("No,Name,Town,Owed") and after.matched_on == ["No"]
}

test "a new column is empty for those who have no row" {
  after =
    updated(printed_four(), ["Phone,No", "555,2"], Choices { ..by_number, keeps_absent: true })
  expect after.members.map(it => it.cells[4]) == ["", "555", "", ""]
  expect after.members.all(it => it.stage == :printed) and after.columns[4] == "Phone"
}

test "an edit gives way to words that are alike, but not exactly what the table last said" {
  var mailing = printed_four()
  mailing.edit_member(0, cells_of("1,Ada,Wells,5"))
  expect listed(updated(mailing, ["No,Town,Owed", "1,ELY,0"])) == ["1 unapproved: 1,Ada,ELY,5"]
}

test "an edit is still kept after an update that lacked its column or its row" {
  without = updated(printed_four(), each(["No,Name", "3,Cy"], ["No,Town", "1,Ely"]), Choices {
    ..by_number,
    keeps_absent: true,
  })

  expect updated(without, first_table).members == printed_four().members
}

test "someone who left is forgotten, and comes back as a joiner" {
  after = updated(updated(printed_four(), first_table[..4]), first_table)
  expect listed(after)[3] == "5 unapproved: 4,Di,Ely,0" and after.members[3].earlier_print is none
}

test "someone who was brought back no longer counts as removed" {
  var mailing = printed_four()
  mailing.remove_member(3)
  expect updated(mailing, first_table).members.size == 3
  back = updated(mailing, first_table, Choices { ..by_number, brought_back: [3] })
  expect updated(updated(back, first_table[..4]), first_table).members.size == 4
}

test "bringing back one of two rows that match someone removed leaves the other out for good" {
  var mailing = printed_four()
  mailing.edit_member(1, cells_of("2,Beau,Bath,0"))
  mailing.remove_member(1)
  (lines, choices) = (["Name", "Bo", "Beau"], Choices { ..by_name, brought_back: [0] })
  once = updated(mailing, lines, choices)
  expect listed(once) == ["5 unapproved: ,Bo,,"] and updated(once, lines, choices) == once
}

test "removing one of two members who are alike lets the other be matched" {
  var mailing = printed_four()
  mailing.edit_member(3, cells_of("1,Ada,Ely,0"))
  expect updated(mailing, first_table[..2]) fails Unclear { clashes: [:two_members(0, 0, 3)] }
  mailing.remove_member(3)
  expect listed(updated(mailing, first_table[..2])) == ["1 printed: 1,Ada,Ely,0"]
}

test "nothing is matched on a column that the table lacks" {
  roster = roster_of(["Email", "ada@example.org"])
  expect shared_columns(printed_four(), roster).is_empty()
  expect Update(printed_four(), roster, by_number) fails Unclear { .. }
}

test "the last choice of columns is offered only for a table that has them all" {
  mailing = updated(printed_four(), first_table, Choices { columns: ["Name", "No"] })
  expect remembered_columns(mailing, roster_of(["NAME,Fee,no"])) == ["No", "Name"]
  expect remembered_columns(mailing, roster_of(["Name,Town"])).is_empty()
}

test "a refusal numbers the table's rows by their places, and the members by their own numbers" {
  var mailing = printed_four()
  mailing.edit_member(1, cells_of("9,Bo,Bath,0"))
  mailing.edit_member(2, cells_of("4,Cy,Wells,0"))
  mailing.remove_member(0)
  roster = roster_of(["Name,No", "Dee,4", ",", "Nina,9", "Bob,2", "Flo,02"])
  _ = Update(mailing, roster, by_number) catch unclear {
    expect reasons(unclear, mailing, roster) == [
      "The table’s row 2 has nothing in the chosen columns.",
      "The table’s rows 4 (Bob) and 5 (Flo) are alike in the chosen columns.",
      "The member in row 2 (Bo) matches two of the table’s rows: 3 (Nina) and 4 (Bob).",
      "The table’s row 1 (Dee) matches two members: rows 3 (Cy) and 4 (Di) of the list.",
    ]
    return
  }

  panic("it wasn't refused")
}

test "a blank that had no source takes the new column of its name" {
  var mailing = printed_four()
  mailing.edit_passage(0, Template(`{Name}: {phone}, {Fee}`), copy mailing.passages[0].condition)
  mailing.map_blank(Blank("Fee"), :fixed("£5"))
  after = updated(mailing, ["No,Fee,Phone", "1,£9,555"])
  expect lines_of(after.letter(after.members[0])) == ["Ada: 555, £5"]
}

test "a new table forgets the edits, the removed and the choice of columns" {
  var mailing = updated(printed_four(), first_table)
  mailing.remove_member(3)
  roster = roster_of(first_table)
  mailing.replace_table(roster.columns, roster.rows)
  expect mailing.matched_on.is_empty() and mailing.removed.is_empty()
  expect mailing.members.map(it => it.cells) == roster.rows
}

fn crowd_in(town: Str) -> Roster {
  rows = List.filled_by(5000, at => cells_of("{at},Member {at},{town},0"))
  Roster { columns: cells_of(first_table[0]), rows }
}

test "5,000 printed members whose letters all change take little more room, and print only once" {
  var mailing = printed_four()
  mailing.replace_table(crowd_in("Ely").columns, crowd_in("Ely").rows)
  mailing.approve(0)
  mailing.mark_printed(letters_to_send(mailing))
  moved = json.encode(Update(mailing, crowd_in("Rye"), by_number).after)
  expect moved.size < json.encode(mailing).size + 5000 * 50

  var back = Update(json.decode<Mailing>(moved), crowd_in("Ely"), by_number).after
  back.approve(0)
  expect back.members == mailing.members
}
