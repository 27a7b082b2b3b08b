import test_tabs { css }
import ../page_helpers { go_to, open_passage, open_with, tally }
import ../rules/fixtures { approved_club, mailing_of, passage }

with test_tabs

test "each passage says who gets it, and how many they are" {
  tab = open_with(approved_club())
  go_to(tab, "Letter")
  expect tab.texts(css(".who")) == ["Everyone", "If Boats is more than 0", "If Role is filled in"]
  expect tab.texts(css(".reach")) == ["5 letters", "3 letters", "2 letters"]
}

test "the preview leafs through just the letters that have the open passage" {
  tab = open_passage("Thanks")
  expect tab.texts(css(".preview h2")) == ["To Cy 1 of 2"]
  tab.click("Previous letter")
  expect tab.texts(css(".prose")) == ["Dear Di,", "Thank you."]
}

test "editing a passage withdraws as many approvals as it warned of" {
  tab = open_passage("Racks")
  tab.type("Title", "Boats")
  expect tab.texts(css(".stake")) == ["Editing this withdraws approval from 2 letters."]
  tab.type("Words", "Mind your boat.")
  go_to(tab, "Members")
  expect tab.texts(css("tbody button.link"))
    == ["Approved", "To approve", "To approve", "Approved", "To repair"]
}

test "a mistake seen in a sample can be mended from its margin" {
  tab = open_with(approved_club())
  tab.click("Edit Thanks")
  expect tab.is_focused("Words")
  tab.type("Words", "Many thanks.")
  go_to(tab, "Proofread")
  expect tab.texts(css(".note.unread button")) == ["Thanks"]
  tab.click("Approve")
  expect tally(tab) == "4 0 1"
}

test "a new passage goes after the open one, and costs no approvals until it has words" {
  tab = open_passage("Greeting")
  tab.click("Add a passage")
  expect tally(tab) == "4 0 1"
  tab.type("Words", "Happy new year!")
  tab.click("Done")
  expect tally(tab) == "0 4 1"
  expect tab.texts(css(".closed b")) == ["Greeting", "Passage 4", "Racks", "Thanks"]
}

test "a passage can be deleted" {
  tab = open_passage("Thanks")
  tab.click("Delete")
  expect tab.texts(css(".closed b")) == ["Greeting", "Racks"] and tally(tab) == "2 2 1"
}

test "a passage can be moved with the keys" {
  tab = open_with(approved_club())
  go_to(tab, "Letter")
  tab.press_in(css(".passages > li:nth-of-type(2) button:not(.closed)"), "space")
  tab.press("down")
  tab.press("space")
  expect tab.texts(css(".closed b")) == ["Greeting", "Thanks", "Racks"] and tally(tab) == "3 1 1"
}

test "a name in Hebrew leaves the preview's heading in order" {
  tab = open_with(mailing_of([passage(1, `{Name} שלום`)], ["Name", "דוד לוי"]))
  go_to(tab, "Letter")
  expect tab.bounding_box(css(".preview h2 bdi")).x < tab.bounding_box(css(".preview h2 small")).x
  expect tab.count(css(".draft:dir(rtl)")) == 1
}
