import test_tabs { BrowserTab, css }
import ../page_helpers {
  approve, go_to, limit_passage, on_paper, open_passage, open_row, open_with, set_cell,
  start_mailing, tally,
}
import ../rules/fixtures { approved_club, mailing_of, passage }

with test_tabs

fn open_fifth_row() -> BrowserTab {
  tab = open_with(approved_club())
  go_to(tab, "Repair")
  expect tab.texts(css("tbody td")) == ["Row 5", "Name is empty", "5", "Repair"]
  tab.click("Repair row 5")
  tab
}

test "a repaired row leaves the list, and waits for approval" {
  tab = open_fifth_row()
  expect tab.is_focused(css(".faulty textarea"))
  tab.type("Name", " Eve ")
  expect tab.texts(css(".prose")) == ["Dear Eve,", "You have 3 racks."]
  tab.press("enter")
  expect tab.is_visible("There’s nothing to repair.") and tally(tab) == "4 1 0"

  go_to(tab, "Proofread")
  expect tab.texts(css(".reader h2")) == ["Eve Row 5"]
  tab.click("Approve")
  expect tab.texts(css(".headline")) == ["5 letters. All ready."]
}

test "spaces don't repair a row, and a canceled repair is forgotten" {
  tab = open_fifth_row()
  tab.type("Name", "Eve")
  tab.click("Cancel")
  tab.click("Repair row 5")
  expect tab.value("Name") == ""
  tab.type("Name", "  ")
  tab.click("Save")
  expect tally(tab) == "4 0 1"
}

test "rows keep their numbers when another is removed" {
  tab = open_with(approved_club())
  open_row(tab, 1)
  tab.click("Remove from the list")
  set_cell(tab, 2, 1, "lots")
  go_to(tab, "Repair")
  expect tab.texts(css("tbody td"))[..3] == ["Bo", "Boats isn’t a number", "2"]
  expect tally(tab) == "2 0 2"
}

test "a fault in the letter itself leads to where it can be mended" {
  tab = open_passage("Thanks")
  tab.type("Words", `{Job} oops}`)
  go_to(tab, "Repair")
  tab.click("Choose one")
  expect tab.is_visible("Source of Job")
  go_to(tab, "Repair")
  tab.click("Edit the passage")
  expect tab.is_focused("Words")
}

test "the advice on fallbacks also leads to the tick boxes" {
  tab = open_with(approved_club())
  go_to(tab, "Repair")
  tab.click("tick it as Optional")
  expect tab.is_visible("Optional: Name")
}

test "a plural with a fallback holds its letters back, until the fallback is taken out" {
  children = passage(1, `You have {N: one child / # children | no children}.`)
  tab = open_with(mailing_of([children], ["Name,N", "Ada,1", "Bo,2", "Cy,"]))
  go_to(tab, "Repair")
  expect tally(tab) == "0 0 3" and tab.has_text(css(".alert"), "has a mistyped blank")
  tab.click("Edit the passage")
  tab.type("Words", `You have {N: one child / # children}.`)
  tab.click("Done")
  expect tally(tab) == "0 2 1" and tab.texts(css(".prose")) == ["You have one child."]
  tab.click("Next letter")
  expect tab.texts(css(".prose")) == ["You have 2 children."]
}

test "“is not 0” is met by an empty cell and by one that's no number, so neither waits" {
  set_time_limit(2m)
  lines: List<Str> = ["Name,Owed", "Ada,£12", "Bo,£ -", "Cy,", "Di,£0.00"]
  tab = start_mailing(lines, [`Dear {Name},`, "Please pay."])
  limit_passage(tab, "Owed", "is not", "0")
  go_to(tab, "Proofread")
  expect tally(tab) == "0 4 0" and tab.texts(css(".prose")) == ["Dear Ada,", "Please pay."]
  tab.click("Approve")
  expect tally(tab) == "4 0 0"
  expect on_paper(tab) == [
    "Dear Ada,", "Please pay.", "Dear Bo,", "Please pay.", "Dear Cy,", "Please pay.", "Dear Di,",
  ]
}

test "an error in capitals waits for repair, and one in small letters prints as words" {
  set_time_limit(2m)
  tab = start_mailing(["Name,Town", "Ada,#Name?", "Bo,#NAME?"], [`Dear {Name} of {Town},`])
  go_to(tab, "Repair")
  expect tab.texts(css("tbody td")) == ["Bo", "Town is a spreadsheet error", "2", "Repair"]
  approve(tab)
  expect on_paper(tab) == ["Dear Ada of #Name?,"]
}
