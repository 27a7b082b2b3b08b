import json
import test_tabs { BrowserTab, css, open_tab, wait }
import ./page_helpers { go_to, open_passage, open_with, tally }
import ./rules/fixtures { approved_club, club, when }
import ./rules/templates { Blank }

with test_tabs

test "one Undo takes back a burst of typing, and the approvals that it cost" {
  tab = open_passage("Thanks")
  tab.type("Words", "Than")
  wait(1s)
  tab.type("Words", "Thanks!")
  tab.click("Undo")
  expect tab.value("Words") == "Thank you." and tally(tab) == "4 0 1" and tab.is_disabled("Undo")
  tab.click("Redo")
  expect tab.value("Words") == "Thanks!" and tally(tab) == "2 2 1"
}

test "the keys undo an approval" {
  tab = open_with(club())
  tab.click("Approve")
  tab.press("ctrl+z")
  expect tally(tab) == "0 4 1"
}

test "two tabs share the mailing, and neither can undo the other's work" {
  first = open_with(club())
  second = open_tab("/")
  first.click("Approve")
  second.click("Approve")
  expect tally(first) == "4 0 1" and first.is_disabled("Undo")
}

test "a tab that has missed an edit doesn't approve words that it never showed" {
  tab = open_with(club())
  var edited = club()
  edited.edit_passage(2, Template("Unseen"), when("Role", :filled))
  tab.store(:local, "mailing", json.encode(edited), is_heard: false)
  tab.click("Approve")
  expect tally(tab) == "0 4 1" and tab.is_visible("Unseen")
}

test "work goes on when the browser's storage is full" {
  tab = open_with(club())
  tab.set_storage_full(true)
  tab.click("Approve")
  tab.click("Next")
  tab.click("Approve")
  expect tally(tab) == "4 0 1" and tab.screen().contains("save")
}

test "Undo brings back the words that a passage had when it was reopened" {
  tab = open_passage("Thanks")
  tab.type("Words", "An hour’s work.")
  tab.click("Done")
  tab.click("Edit Thanks")
  tab.type("Words", "x")
  tab.click("Undo")
  expect tab.value("Words") == "An hour’s work."
}

test "Undo goes back through what each visit to a field left there" {
  tab = open_passage("Thanks")
  var before_each = List<(Text, Text)>()
  for at, label in ["Words", "Words", "Title", "Title", "Words"] {
    before_each.push((tab.value("Title"), tab.value("Words")))
    for typed in ["Dr", "Draft {at}"] {
      tab.type(label, typed)
      wait(1s)
    }

    tab.focus("Done")
  }

  for before in reverse before_each {
    tab.click("Undo")
    expect (tab.value("Title"), tab.value("Words")) == before
  }
}

test "words for everyone outlast a reload, though their field was never left" {
  tab = open_with(approved_club())
  go_to(tab, "Blanks")
  tab.type("Source of Name", "The same for everyone")
  tab.type("Words for Name", "friend")
  wait(1m)
  tab.reload()
  go_to(tab, "Blanks")
  expect tab.value("Words for Name") == "friend"
}

// The fields that have no button to save them.
table Input    | label: Str {
  words        | "Words"
  title        | "Title"
  for_everyone | "Words for Role"
}

fn club_of_helpers() -> Mailing {
  var helpers = approved_club()
  helpers.map_blank(Blank("Role"), :fixed("helper"))
  helpers
}

fn show_field(tab: BrowserTab, field: Input) {
  go_to(tab, if field == :for_everyone { "Blanks" } else { "Letter" })
  if field != :for_everyone { tab.click(css("#passage-3")) }
}

test "what's typed is kept, however soon the page is left" {
  set_time_limit(3m)
  field = Input.all[each(0..Input.all.size)]
  tab = open_with(club_of_helpers())
  show_field(tab, field)
  tab.type(field.label, "Just typed")

  // A phone may end a hidden tab without telling it.
  match each("reload", "close", "hide") {
    "reload" => tab.reload()
    "close" => tab.close()
    else => tab.hide()
  }

  later = open_tab("/")
  show_field(later, field)
  expect later.value(field.label) == "Just typed"
}

test "a repair isn't thrown away because the tab had missed a change" {
  tab = open_with(club())
  go_to(tab, "Repair")
  tab.click("Repair row 5")
  tab.type("Name", "Eve")
  tab.store(:local, "mailing", json.encode(approved_club()), is_heard: false)
  tab.click("Save")
  expect tab.screen().contains("try again") and tally(tab) == "4 0 1"
  tab.click("Save")
  expect tally(tab) == "4 1 0"
}

test "a passage isn't said to be deleted when it wasn't" {
  tab = open_passage("Thanks")
  tab.store(:local, "mailing", json.encode(club()), is_heard: false)
  tab.click("Delete")
  expect not tab.screen().contains("is deleted")
  tab.click("Delete")
  expect tab.screen().contains("is deleted")
}

// Another tab renames a passage, and this one doesn't hear of it.
fn miss_a_change(tab: BrowserTab) {
  var other = club_of_helpers()
  other.rename_passage(0, "Theirs")
  tab.store(:local, "mailing", json.encode(other), is_heard: false)
}

fn has_saved(tab: BrowserTab, text: Str) -> Bool {
  tab.stored(:local, "mailing") is some(stored) and stored.contains(text)
}

test "typing in a tab that has missed a change keeps both tabs' work" {
  set_time_limit(3m)
  field = Input.all[each(0..Input.all.size)]
  tab = open_with(club_of_helpers())
  show_field(tab, field)
  miss_a_change(tab)
  tab.type(field.label, "Mine")
  go_to(tab, "Proofread")
  expect has_saved(tab, "Mine") and has_saved(tab, "Theirs")
}

// A step, the button there that opens a form, one of its fields, and the button that saves it.
const forms: List<(Text, Text, Text, Text)> = [
  ("Members", "Edit row 1", "Name", "Save"),
  ("Members", "Paste a new table", "Member table", "Use this table"),
  ("Letter", "If Boats is more than 0", "Value 1", "Apply"),
]

test "a form that's refused can be sent again, which keeps both tabs' work" {
  set_time_limit(3m)
  (step, opener, label, button) = forms[each(0..forms.size)]
  tab = open_with(club_of_helpers())
  go_to(tab, "Letter")
  tab.click("Edit Racks")
  go_to(tab, step)
  tab.click(opener)
  tab.type(label, if label == "Member table" { "Boats\n4242" } else { "4242" })
  miss_a_change(tab)
  tab.click(button)
  expect not has_saved(tab, "4242")
  tab.click(button)
  expect has_saved(tab, "4242") and has_saved(tab, "Theirs")
}

test "typing doesn't replace another tab's unseen words in the same field" {
  set_time_limit(3m)
  field = Input.all[each(0..Input.all.size)]
  var other = club_of_helpers()
  other.edit_passage(2, Template("Theirs"), when("Role", :filled))
  other.rename_passage(2, "Theirs")
  other.map_blank(Blank("Role"), :fixed("Theirs"))

  tab = open_with(club_of_helpers())
  show_field(tab, field)
  tab.store(:local, "mailing", json.encode(other), is_heard: false)
  tab.type(field.label, "x")
  tab.focus("New")
  expect tab.value(field.label) == "Theirs" and tab.screen().contains("changed in another tab")
}
