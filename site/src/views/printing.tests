import test_tabs { css, wait }
import ../page_helpers { approved_club, club, go_to, open_with }
import ../rules/fixtures { when }
import ../rules/templates { Template }

with test_tabs

test "only the approved letters reach the paper" {
  tab = open_with(club())
  tab.click("Approve")
  go_to(tab, "Print")
  expect tab.texts(css(".behind button")) == ["1 letter to approve", "1 letter to repair"]
  tab.click("Print 3 letters")
  tab.set_printing(true)
  expect tab.texts(css(".print-run p"))
    == ["Dear Ada,", "Dear Cy,", "You have 2 racks.", "Thank you.", "Dear Di,", "Thank you."]
  expect tab.count(css(".print-run .leaf")) == 3 and not tab.is_visible("Careful Mail Merge")
}

test "there's nothing to print before anything is approved" {
  tab = open_with(club())
  go_to(tab, "Print")
  expect tab.is_disabled("Print 0 letters")
}

test "the browser's own Print never prints a letter that's being repaired" {
  tab = open_with(club())
  go_to(tab, "Repair")
  tab.click("Repair row 5")
  expect tab.screen().contains("Dear")
  tab.set_printing(true)
  expect not tab.screen().contains("Dear") and tab.is_visible(css(".print-hint"))
}

test "letters that don't fit a page are counted, until the type is small enough" {
  var mailing = approved_club()
  mailing.edit_passage(2, Template("Thank you.\n".repeat(45)), when("Role", :filled))
  mailing.approve(2)
  tab = open_with(mailing)
  go_to(tab, "Print")
  wait(100ms)
  expect tab.has_text(css(".overlong"), "2 letters run past one page")
  tab.type("Paper", "US Letter")
  tab.type("Type size", "8 point")
  wait(100ms)
  expect tab.count(css(".overlong")) == 0
}

test "after a run is marked as printed, only repaired and changed letters print" {
  tab = open_with(approved_club())
  go_to(tab, "Print")
  expect not tab.is_visible("Mark as printed")
  tab.click("Print 4 letters")
  tab.click("Mark as printed")

  go_to(tab, "Members")
  for (row, name) in [(5, "Eve"), (1, "Adah")] {
    tab.click("Edit row {row}")
    tab.type(css(".cells label:first-of-type input"), name)
    tab.click("Save")
  }

  go_to(tab, "Proofread")
  tab.click("Approve")
  go_to(tab, "Print")
  expect tab.is_visible("Print 2 letters") and tab.is_visible("3 letters are already printed.")
  expect tab.texts(css(".pile p")) == ["Dear Adah,"]
  tab.click("Next letter")
  expect tab.texts(css(".pile p")) == ["Dear Eve,", "You have 3 racks."]
  tab.click("Put them back on the pile")
  expect tab.is_visible("Print 5 letters")
}
