import json
import test_tabs { BrowserTab, css, open_tab, wait }
import ../page_helpers {
  approve, go_to, limit_passage, on_paper, open_with, print_and_mark, reword_first_passage,
  set_cell, tally,
}
import ../rules/fixtures { approved_club, cells_of, club, mailing_of, passage, when }
import ../rules/mailings { Mailing }
import ../rules/pile { letters_to_send }
import ../rules/templates { Template }

with test_tabs

test "only the approved letters reach the paper" {
  tab = open_with(club())
  tab.click("Approve")
  go_to(tab, "Print")
  expect tab.texts(css(".behind button")) == ["1 letter to approve", "1 letter to repair"]
  tab.click("Print 3 letters")
  tab.set_printing(true)
  expect tab.texts(css(".print-run p"))
    == ["Dear Ada,", "Dear Cy,", "You have 2 racks.", "Thank you.", "Dear Di,", "Thank you."]
  expect tab.count(css(".print-run .leaf")) == 3 and not tab.is_visible("Careful Mail Merge")
}

test "there's nothing to print before anything is approved" {
  tab = open_with(club())
  go_to(tab, "Print")
  expect tab.is_disabled("Print 0 letters")
}

test "the browser's own Print never prints a letter that's being repaired" {
  tab = open_with(club())
  go_to(tab, "Repair")
  tab.click("Repair row 5")
  expect tab.screen().contains("Dear")
  tab.set_printing(true)
  expect not tab.screen().contains("Dear") and tab.is_visible(css(".print-hint"))
}

test "letters that don't fit a page are counted, until the type is small enough" {
  var mailing = approved_club()
  mailing.edit_passage(2, Template("Thank you.\n".repeat(45)), when("Role", :filled))
  mailing.approve(2)
  tab = open_with(mailing)
  go_to(tab, "Print")
  wait(100ms)
  expect tab.has_text(css(".overlong"), "2 letters run past one page")
  tab.type("Paper", "US Letter")
  tab.type("Type size", "8 point")
  wait(100ms)
  expect tab.count(css(".overlong")) == 0
}

test "after a run is marked as printed, only repaired and changed letters print" {
  tab = open_with(approved_club())
  go_to(tab, "Print")
  expect not tab.is_visible("Mark as printed")
  tab.click("Print 4 letters")
  tab.click("Mark as printed")

  for (row, name) in [(5, "Eve"), (1, "Adah")] { set_cell(tab, row, 0, name) }

  approve(tab)
  go_to(tab, "Print")
  expect tab.is_visible("Print 2 letters") and tab.is_visible("3 letters are already printed.")
  expect tab.texts(css(".pile p")) == ["Dear Adah,"]
  tab.click("Next letter")
  expect tab.texts(css(".pile p")) == ["Dear Eve,", "You have 3 racks."]
  tab.click("Put them back on the pile")
  expect tab.is_visible("Print 5 letters")
}

fn greetings_on_paper(tab: BrowserTab) -> List<Text> { on_paper(tab, paragraphs: "p:first-child") }

test "a letter that another tab approves after the run isn't marked along with it" {
  first = open_with(club())
  first.click("Approve")
  go_to(first, "Print")
  first.click("Print 3 letters")
  expect first.is_visible("Mark as printed")
  open_tab("/").click("Approve")
  expect first.is_visible("Print 4 letters")
  first.click("Mark as printed")
  expect first.is_visible("3 letters are already printed.")
    and greetings_on_paper(first) == ["Dear Bo,"]
}

test "an edit in another tab takes its letters off the paper" {
  first = open_with(approved_club())
  go_to(first, "Print")
  second = open_tab("/")
  second.click("Edit Thanks")
  second.type("Words", "Many thanks.")
  wait(1s)
  expect greetings_on_paper(first) == ["Dear Ada,", "Dear Bo,"]
}

test "a tab that has missed an edit doesn't print the letters that it withdrew" {
  tab = open_with(approved_club())
  go_to(tab, "Print")
  var edited = approved_club()
  edited.edit_passage(2, Template("Many thanks."), when("Role", :filled))
  tab.store(:local, "mailing", json.encode(edited), is_heard: false)
  tab.click("Print 4 letters")
  expect not tab.is_visible("Mark as printed") and tab.screen().contains("changed in another tab")
  tab.click("Print 2 letters")
  expect tab.is_visible("Mark as printed") and greetings_on_paper(tab) == ["Dear Ada,", "Dear Bo,"]
}

test "the browser's own Print leaves out the letters that a missed edit withdrew" {
  tab = open_with(approved_club())
  go_to(tab, "Print")
  var edited = approved_club()
  edited.edit_passage(2, Template("Many thanks."), when("Role", :filled))
  tab.store(:local, "mailing", json.encode(edited), is_heard: false)
  expect greetings_on_paper(tab) == ["Dear Ada,", "Dear Bo,"]
}

type Missed = reworded | row_edited | row_removed | marked | replaced

test "whatever a tab has missed, it prints just what a fresh one would" {
  set_time_limit(3m)
  var other = approved_club()
  match Missed.all[each(0..Missed.all.size)] {
    :reworded => other.edit_passage(1, Template("Mind your boat."), when("Boats", :above, "0"))
    :row_edited => other.edit_member(0, cells_of(",0,"))
    :row_removed => other.remove_member(1)
    :marked => other.mark_printed(letters_to_send(other))
    :replaced => other.replace_table(cells_of("Name"), [cells_of("Eve")])
  }

  tab = open_with(approved_club())
  go_to(tab, "Print")
  tab.store(:local, "mailing", json.encode(other), is_heard: false)
  if each(true, false) { tab.click("Print 4 letters") }
  printed = greetings_on_paper(tab)
  tab.reload()
  expect printed == greetings_on_paper(tab)
}

test "marking can be undone, and otherwise outlasts a reload" {
  tab = open_with(approved_club())
  print_and_mark(tab, "Print 4 letters")
  tab.click("Undo")
  expect greetings_on_paper(tab) == ["Dear Ada,", "Dear Bo,", "Dear Cy,", "Dear Di,"]
  tab.click("Redo")
  tab.reload()
  expect greetings_on_paper(tab).is_empty() and tab.is_visible("4 letters are already printed.")
}

test "letters that were approved while storage was full still print" {
  tab = open_with(club())
  tab.set_storage_full(true)
  tab.click("Approve")
  go_to(tab, "Print")
  tab.click("Print 3 letters")
  expect tab.is_visible("Mark as printed")
}

fn print_and_mark_three(tab: BrowserTab) {
  approve(tab)
  print_and_mark(tab, "Print 3 letters")
}

const three_members: List<Str> = ["Name,Kind", "Ada,Full", "Bo,Junior", "Cy,Full"]

fn open_three_printed() -> BrowserTab {
  tab = open_with(mailing_of([passage(1, `Dear {Name},`)], three_members))
  print_and_mark_three(tab)
  tab
}

fn reword_greeting(tab: BrowserTab, words: Str) {
  reword_first_passage(tab, words)
  go_to(tab, "Print")
  expect tally(tab) == "0 3 0" and tab.is_disabled("Print 0 letters")
}

test "a passage that's typed before it's limited to one member reprints only his letter" {
  set_time_limit(2m)
  tab = open_three_printed()
  go_to(tab, "Letter")
  tab.click("Add a passage")
  tab.type("Words", "Bring a form.")
  limit_passage(tab, "Kind", "is", "Junior")
  go_to(tab, "Print")
  expect tally(tab) == "0 3 0" and tab.is_disabled("Print 0 letters")

  approve(tab)
  go_to(tab, "Print")
  expect tally(tab) == "3 0 0" and tab.is_visible("2 letters are already printed.")
  expect tab.is_visible("Print 1 letter")
  expect tab.texts(css(".pile p")) == ["Dear Bo,", "Bring a form."]
}

test "letters that are changed back count as printed, until they're put back on the pile" {
  set_time_limit(2m)
  tab = open_three_printed()
  reword_greeting(tab, `Hello {Name},`)
  approve(tab)
  go_to(tab, "Print")
  expect tab.is_visible("Print 3 letters")

  tab.reload()
  reword_greeting(tab, `Dear {Name}, `)
  approve(tab)
  expect greetings_on_paper(tab).is_empty() and tab.is_visible("3 letters are already printed.")

  tab.click("Put them back on the pile")
  expect tab.is_visible("Print 3 letters")
  tab.reload()
  expect greetings_on_paper(tab) == ["Dear Ada,", "Dear Bo,", "Dear Cy,"]
}

test "only the letter that was last marked counts as printed" {
  set_time_limit(2m)
  tab = open_three_printed()
  reword_greeting(tab, `Hello {Name},`)
  print_and_mark_three(tab)
  reword_greeting(tab, `Dear {Name},`)
  approve(tab)
  expect greetings_on_paper(tab) == ["Dear Ada,", "Dear Bo,", "Dear Cy,"]
}

test "undoing a marking brings back the marks before it" {
  set_time_limit(2m)
  tab = open_three_printed()
  reword_greeting(tab, `Hello {Name},`)
  print_and_mark_three(tab)
  tab.click("Undo")
  expect tab.is_visible("Print 3 letters")
  reword_greeting(tab, `Dear {Name},`)
  approve(tab)
  go_to(tab, "Print")
  expect tab.is_visible("3 letters are already printed.")
}

fn with_long_junior_letters(lines: [Str]) -> Mailing {
  form = passage(2, "Sign here.\n".repeat(45), only: when("Kind", :equals, "Junior"))
  var mailing = mailing_of([passage(1, `Dear {Name},`), form], lines)
  mailing.approve(1)
  mailing
}

fn named_as_overlong(tab: BrowserTab) -> List<Text> {
  wait(100ms)
  tab.texts(css(".overlong li"))
}

test "a letter that's too long is named, can be turned to, and still prints" {
  tab = open_with(with_long_junior_letters(three_members))
  go_to(tab, "Print")
  expect named_as_overlong(tab) == ["Bo"]
  tab.click("Bo")
  expect tab.is_visible("2 of 3") and tab.texts(css(".pile p"))[0] == "Dear Bo,"
  expect greetings_on_paper(tab) == ["Dear Ada,", "Dear Bo,", "Dear Cy,"]
  tab.type("Type size", "8 point")
  expect named_as_overlong(tab).is_empty() and tab.count(css(".overlong")) == 0
}

test "the first ten long letters on the pile are named, and the rest are counted" {
  count = each(10, 12)
  names = List.filled_by(count, at => "Junior {count - at}")
  table = "Name,Kind\n,Junior\n{names.join(",Junior\n")},Junior"
  tab = open_with(with_long_junior_letters(table.lines()))
  go_to(tab, "Print")
  expect named_as_overlong(tab) == if count == 10 { names } else { names[..10] + ["and 2 more"] }
  tab.click(names[9])
  expect tab.is_visible("10 of {count}") and tab.texts(css(".pile p"))[0] == "Dear {names[9]},"
}

test "the names follow the pile, even when its height stays the same" {
  var mailing = with_long_junior_letters(three_members)
  mailing.mark_printed(letters_to_send(mailing))
  tab = open_with(mailing)
  go_to(tab, "Print")
  for (second, third, long) in [("Di,Junior", "Ed,Full", "Di"), ("Di,Full", "Ed,Junior", "Ed")] {
    mailing.edit_member(1, cells_of(second))
    mailing.edit_member(2, cells_of(third))
    mailing.approve(1)
    tab.store(:local, "mailing", json.encode(mailing))
    expect named_as_overlong(tab) == [long]
  }
}
