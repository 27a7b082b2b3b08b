import json
import test_tabs { css, open_tab }
import ../page_helpers { go_to, open_passage, open_with, tally }
import ../rules/fixtures { addressed, approved_club }
import ../rules/templates { Blank }

with test_tabs

test "each blank has an example and a count of its empty rows" {
  tab = open_with(approved_club())
  go_to(tab, "Blanks")
  expect tab.texts(css("tbody mark")) == ["Name", "Boats", "Role"]
  expect tab.texts(css(".fact")) == ["Ada", "1", "0", "0", "cox", "3"]
}

test "a blank with no column holds its letters until it's mapped" {
  tab = open_passage("Thanks")
  tab.type("Words", `Our {Job} of {Year}.`)
  go_to(tab, "Blanks")
  expect tally(tab) == "2 0 3" and tab.texts(css("[aria-selected=true] .badge")) == ["2"]

  tab.type("Source of Job", "Role")
  tab.type("Source of Year", "The same for everyone")
  expect tally(tab) == "2 0 3"
  tab.type("Words for Year", "2027")
  go_to(tab, "Proofread")
  expect tally(tab) == "2 2 1" and tab.texts(css(".prose")).last() == "Our cox of 2027."
}

test "a blank has one tick box however it's capitalized, and it starts unticked" {
  tab = open_with(addressed(address: `{NAME} / {flat} / {Flat}`))
  go_to(tab, "Blanks")
  expect tab.count(css("[type=checkbox]")) == 2 and tab.count(css(":checked[type=checkbox]")) == 0
  tab.click("Optional: flat")
  expect tab.is_checked("Optional: flat") and tally(tab) == "0 4 0"
  tab.click("Optional: flat")
  expect not tab.is_checked("Optional: flat") and tally(tab) == "0 2 2"
}

test "the keys undo a tick while its box has the focus" {
  tab = open_with(addressed())
  go_to(tab, "Blanks")
  tab.click("Optional: Flat")
  tab.press("ctrl+z")
  expect not tab.is_checked("Optional: Flat") and tally(tab) == "0 1 3"
}

test "two tabs keep each other's ticks" {
  (first, second) = (open_with(addressed()), open_tab("/"))
  go_to(first, "Blanks")
  go_to(second, "Blanks")
  first.click("Optional: Flat")
  second.click("Optional: Village")
  expect first.is_checked("Optional: Village") and second.is_checked("Optional: Flat")
}

test "a tick that's refused, because the tab had missed a change, doesn't show as made" {
  tab = open_with(addressed())
  go_to(tab, "Blanks")
  var theirs = addressed()
  theirs.set_optional(Blank("Village"), true)
  tab.store(:local, "mailing", json.encode(theirs), is_heard: false)
  tab.click("Optional: Flat")
  expect tab.screen().contains("try again") and not tab.is_checked("Optional: Flat")
  tab.click("Optional: Flat")
  expect tab.is_checked("Optional: Village") and tally(tab) == "0 3 1"
}
