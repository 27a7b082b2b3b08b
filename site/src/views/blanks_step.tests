import test_tabs { css }
import ../page_helpers { approved_club, go_to, open_passage, open_with, tally }

with test_tabs

test "each blank has an example and a count of its empty rows" {
  tab = open_with(approved_club())
  go_to(tab, "Blanks")
  expect tab.texts(css("tbody mark")) == ["Name", "Boats", "Role"]
  expect tab.texts(css(".fact")) == ["Ada", "1", "0", "0", "cox", "3"]
}

test "a blank with no column holds its letters until it's mapped" {
  tab = open_passage("Thanks")
  tab.type("Words", `Our {Job} of {Year}.`)
  go_to(tab, "Blanks")
  expect tally(tab) == "2 0 3" and tab.texts(css("[aria-selected=true] .badge")) == ["2"]

  tab.type("Source of Job", "Role")
  tab.type("Source of Year", "The same for everyone")
  expect tally(tab) == "2 0 3"
  tab.type("Words for Year", "2027")
  go_to(tab, "Proofread")
  expect tally(tab) == "2 2 1" and tab.texts(css(".prose")).last() == "Our cox of 2027."
}
