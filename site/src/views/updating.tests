// Whole updates as the secretary makes them, from the pasted table to the pile.
import test_tabs { BrowserTab, css, open_tab }
import ../page_helpers {
  approve, go_to, on_paper, open_row, open_with, print_and_mark, saved, tally,
}
import ../rules/fixtures { first_table, printed_four }
import ./update_helpers { counts, listed, look, reasons, update }

with test_tabs

// Each member's row number, name, town and stage.
fn members(tab: BrowserTab) -> Text {
  saved(tab).members.map(it => "{it.id} {it.cells[1]} {it.cells[2]} {it.stage.name}").join(", ")
}

const four = "1 Ada Ely printed, 2 Bo Bath printed, 3 Cy Wells printed, 4 Di Ely printed"

fn first_table_with(at: Size, line: Str) -> List<Str> {
  var lines = first_table
  lines[at] = line
  lines
}

test "a late joiner is all that prints, however the table is ordered" {
  set_time_limit(2m)
  lines: List<Str> = [
    "Owed,Town,No,Name", "0,Ely,4,Di", "0,,3,Cy", "0,Bath,2,Bo", "0,Ely,1,Ada", "0, Ely, 5, Ed",
  ]
  tab = open_with(printed_four())
  look(tab, lines)
  expect counts(tab) == ["1 member joins", "1 edit is kept"]
  expect listed(tab) == "Ed|5|5 · Ed · Ely · 0|Cy|3|Town|Wells|(empty)"
  tab.click("Apply")
  expect members(tab) == "{four}, 5 Ed Ely unapproved" and tally(tab) == "4 1 0"
  go_to(tab, "Proofread")
  expect tab.texts(css(".coverage")) == ["1 of 1 wording read"]
  tab.click("Approve")
  expect on_paper(tab) == ["Dear Ed of Ely,"]

  tab.reload()
  look(tab, lines, on: [])
  expect tab.is_checked("No") and tab.is_visible("Nothing would change.")
  tab.click("Apply")
  expect tab.is_disabled("Undo")
}

test "a letter that changes and changes back isn't printed again" {
  set_time_limit(2m)
  tab = open_with(printed_four())
  look(tab, ["No,Owed,Phone", "1,0,111", "2,£20,222", "3,£0.00,333", "4,0,444"])
  expect counts(tab) == [
    "1 column is new: Phone",
    "2 columns are missing: Name, Town",
    "2 cells change",
    "1 letter loses approval (1 already printed)",
  ]
  expect listed(tab) == "Bo|2|Owed|0|£20|Cy|3|Owed|0|£0.00|Bo|2|Already printed"
  tab.click("Apply")
  expect members(tab) == four.replace("Bath printed", "Bath unapproved")
  go_to(tab, "Proofread")
  expect tab.texts(css(".note.unread button")) == ["Passage 2"]
  tab.click("Approve")
  expect on_paper(tab) == ["Dear Bo of Bath,", "You owe £20."]

  update(tab, ["No,Owed,Phone", "1,0,111", "2,0,222", "3,£0.00,333", "4,0,444"])
  expect tally(tab) == "3 1 0"
  approve(tab)
  expect on_paper(tab).is_empty() and members(tab) == four
}

test "an edit is forgotten once the table says anything else, even the same words" {
  set_time_limit(2m)
  tab = open_with(printed_four())
  look(tab, first_table_with(3, "3,Cy,York,0"))
  expect counts(tab)
    == ["1 cell changes", "1 edit is overwritten", "1 letter loses approval (1 already printed)"]
  expect listed(tab) == "Cy|3|Town|Wells|York|Cy|3|Town|Wells|York|Cy|3|Already printed"
  tab.click("Apply")
  expect tally(tab) == "3 1 0"

  tab.click("Undo")
  look(tab, first_table_with(3, "3,Cy,Wells,0"))
  expect counts(tab) == ["1 edit is now in the table too"]
  tab.click("Apply")
  expect members(tab) == four
  update(tab, first_table)
  expect members(tab) == four.replace("Wells printed", " unapproved") and tally(tab) == "3 0 1"
}

test "those who aren't in the table leave, unless they're kept, and one Undo brings them back" {
  set_time_limit(2m)
  lines = first_table[..2] + ["5, Ed,, 0"]
  tab = open_with(printed_four())
  look(tab, lines)
  expect counts(tab) == ["1 member joins", "3 members leave"]
  expect tab.texts(css("[aria-label='3 members leave'] td:first-child")) == ["Bo", "Cy", "Di"]
  tab.click("Apply")
  expect members(tab) == "1 Ada Ely printed, 5 Ed  unapproved" and tally(tab) == "1 0 1"
  tab.click("Undo")
  expect saved(tab) == printed_four() and tab.is_disabled("Undo")

  look(tab, lines)
  tab.click("Keep members who aren’t in the table")
  expect counts(tab) == ["1 member joins"]
  tab.click("Apply")
  expect members(tab) == "{four}, 5 Ed  unapproved" and tally(tab) == "4 0 1"
}

test "someone who was removed stays out, until they're brought back as a joiner" {
  set_time_limit(2m)
  tab = open_with(printed_four())
  open_row(tab, 4)
  tab.click("Remove from the list")
  tab.reload()
  look(tab, first_table)
  expect counts(tab) == ["1 removed member stays out", "1 edit is kept"]
  expect listed(tab).starts_with("Di|4|4 · Di · Ely · 0|")
  tab.click("Apply")
  expect tally(tab) == "3 0 0"

  look(tab, first_table)
  tab.click("Bring back row 4")
  tab.click("Apply")
  expect members(tab) == four.replace("4 Di Ely printed", "5 Di Ely unapproved")
  expect tally(tab) == "3 1 0"
}

test "a renamed member is matched by either name, but not by both or by a third" {
  set_time_limit(2m)
  tab = open_with(printed_four())
  open_row(tab, 2)
  tab.type("Name", "Beau")
  tab.click("Save")
  approve(tab)
  print_and_mark(tab, "Print 1 letter")
  for lines in [first_table, first_table_with(2, "2,Beau,Bath,0")] {
    update(tab, lines, on: ["Name"])
    expect members(tab) == four.replace("Bo", "Beau")
    tab.click("Undo")
  }

  look(tab, first_table + ["5,Beau,Bath,0"], on: ["Name"])
  expect reasons(tab)
    == ["The member in row 2 (Beau) matches two of the table’s rows: 2 (Bo) and 5 (Beau)."]
  tab.click("Cancel")
  look(tab, first_table_with(2, "2,Bob,Bath,0"), on: ["Name"])
  expect counts(tab) == ["1 member joins", "1 member leaves", "1 edit is kept"]
  tab.click("Apply")
  expect members(tab) == four.replace("2 Bo Bath printed, ", "") + ", 5 Bob Bath unapproved"
}

test "the example, downloaded and given one more row, prints one more letter" {
  set_time_limit(3m)
  tab = open_tab("/")
  for target in ["Approve", "Next", "Approve", "Next", "Approve", "Next", "Approve"] {
    tab.click(target)
  }

  for target in ["Go on to print", "Print 594 letters", "Mark as printed"] { tab.click(target) }
  go_to(tab, "Members")
  tab.click("Download as CSV")
  csv = tab.downloads()[0].text()
  zed = csv.lines()[1].replace("Ada,Abbott", "Zed,Young")
  tab.add_file("members.csv", "text/csv", "{csv}{zed}".bytes)
  tab.click("Update the list")
  tab.drop_files("Member table", ["members.csv"])
  for target in ["Look at the changes", "First name", "Last name"] { tab.click(target) }
  expect counts(tab) == ["1 member joins"]
  tab.click("Apply")
  expect tally(tab) == "594 1 6"
  approve(tab)
  expect on_paper(tab).filter(it => it.starts_with("Dear")) == ["Dear Zed,"]
}
