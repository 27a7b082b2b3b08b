import json
import test_tabs { css }
import ../page_helpers { open_with, saved, tally }
import ../rules/fixtures { cells_of, first_table, printed_four }
import ./update_helpers { counts, look, reasons }

with test_tabs

test "nothing can be applied until a column is chosen, and Cancel changes nothing" {
  tab = open_with(printed_four())
  look(tab, ["Fee,name,NO", "£5,Ed,5"], on: [])
  expect tab.texts(css("fieldset label")) == ["No", "Name"] and tab.is_disabled("Apply")
  tab.click("No")
  expect not tab.is_disabled("Apply")
  tab.click("Cancel")
  expect saved(tab) == printed_four() and tab.is_disabled("Undo")
}

test "a table with no column in common is refused, and can be gone back to" {
  tab = open_with(printed_four())
  look(tab, ["Email", "ada@example.org"], on: [])
  expect reasons(tab)
    == ["The table has no column in common with the list, which has No, Name, Town, Owed."]
  expect tab.is_disabled("Apply")
  tab.click("Back")
  expect tab.value("Member table") == "Email\nada@example.org"
}

test "rows that are alike or empty are refused, until other columns tell them apart" {
  tab = open_with(printed_four())
  look(tab, first_table + ["02, Flo, Ely, 0"])
  expect reasons(tab) == ["The table’s rows 2 (Bo) and 5 (Flo) are alike in the chosen columns."]
  expect tab.is_disabled("Apply")
  tab.click("Name")
  tab.click("Apply")
  expect tally(tab) == "4 1 0" and saved(tab).members[..4] == printed_four().members

  look(tab, first_table + [", Gus, Ely, 0"], on: [])
  expect tab.is_checked("No") and tab.is_checked("Name") and reasons(tab).is_empty()
  tab.click("Name")
  expect reasons(tab) == [
    "The table’s row 5 (Gus) has nothing in the chosen columns.",
    "The table’s row 2 (Bo) matches two members: rows 2 (Bo) and 5 (Flo) of the list.",
  ]
}

test "a list whose members have all gone can still be updated" {
  var mailing = printed_four()
  for _ in 0..4 { mailing.remove_member(0) }
  tab = open_with(mailing)
  tab.click("Update the list")
  tab.type(css("dialog textarea"), (first_table + ["5,Ed,Ely,0"]).join("\n"))
  for target in ["Look at the changes", "No", "Apply"] { tab.click(target) }
  expect saved(tab).members.map(it => (it.id, it.cells[1])) == [(5, "Ed")]
}

test "an update isn't applied over another tab's change that it never showed" {
  set_time_limit(2m)
  var mine = printed_four()
  mine.remember(["No"], [])
  tab = open_with(mine)
  look(tab, if each(true, false) { first_table } else { first_table + ["5,Ed,Ely,0"] })
  var theirs = mine
  theirs.edit_member(0, cells_of("1,Adah,Ely,0"))
  tab.store(:local, "mailing", json.encode(theirs), is_heard: false)
  tab.click("Apply")
  expect saved(tab) == theirs and tab.screen().contains("try again")
  tab.click("Apply")
  expect saved(tab).members[0].cells[1] == "Adah" and tab.count(css("dialog")) == 0
}

test "what's shown follows another tab's changes, even to a whole new list" {
  tab = open_with(printed_four())
  look(tab, first_table)
  var theirs = printed_four()
  theirs.admit([cells_of("5,Ed,Ely,0")])
  tab.store(:local, "mailing", json.encode(theirs))
  expect counts(tab) == ["1 member leaves", "1 edit is kept"]

  theirs.replace_table(["Town", "No"], [cells_of("Ely,4")])
  tab.store(:local, "mailing", json.encode(theirs))
  expect counts(tab) == ["3 members join", "2 columns are new: Name, Owed"]
  tab.click("Apply")
  expect saved(tab).members.map(it => it.cells[2]) == ["Di", "Ada", "Bo", "Cy"]
}
