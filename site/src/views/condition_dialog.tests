import test_tabs { css, open_tab }
import ../page_helpers { open_passage, tally }

with test_tabs

test "retyping a limit costs nothing on the way, and then only the letters that had the passage" {
  tab = open_passage("Racks")
  tab.click("If Boats is more than 0")
  tab.type("Value 1", "")
  expect tab.is_disabled("Apply")
  tab.type("Value 1", "-1")
  expect tab.texts(css(".outcome")) == ["Goes to 5 of 5 members."]
  tab.type("Value 1", "1")
  expect tally(tab) == "4 0 1"
  tab.click("Apply")
  expect tally(tab) == "2 2 1" and tab.texts(css(".editor .reach")) == ["2 letters"]
}

test "rules can be joined by all or by any" {
  tab = open_passage("Thanks")
  tab.click("If Role is filled in")
  tab.click("Add a rule")
  tab.type("Column 2", "Boats")
  tab.type("Value 2", "0")
  expect tab.texts(css(".outcome")) == ["Goes to 1 of 5 members."]
  tab.type("Rules to meet", "Members who meet any of these rules")
  tab.click("Apply")
  expect tab.is_visible("If Role is filled in or Boats is 0")
  expect tab.texts(css(".editor .reach")) == ["3 letters"] and tally(tab) == "1 3 1"
}

test "the dialog warns of rows that can't be judged, and a canceled draft is forgotten" {
  tab = open_passage("Racks")
  tab.click("If Boats is more than 0")
  tab.type("Column 1", "Role")
  expect tab.has_text(css(".outcome"), "0 of 5 members. Another 5 can’t be judged")
  tab.click("Remove rule 1")
  expect tab.texts(css(".outcome")) == ["Goes to 5 of 5 members."]
  tab.click("Cancel")
  tab.click("If Boats is more than 0")
  tab.click("Apply")
  expect tally(tab) == "4 0 1"
}

test "a value can be picked from those in its column" {
  tab = open_passage("Thanks")
  tab.click("If Role is filled in")
  tab.type("Test 1", "is")
  tab.type("Value 1", "co")
  expect tab.texts(css("[role=option]")) == ["cox", "coach"]
  tab.click(css("[role=option]", text: "coach"))
  expect tab.value("Value 1") == "coach"
}

test "the suggested values don't cover Apply, whatever the window's size" {
  set_time_limit(2m)
  tab = open_tab("/")
  tab.click("Edit Greeting")
  tab.click("Everyone")
  for number in 1..=3 {
    tab.click("Add a rule")
    for (width, height) in [(360, 740), (740, 360), (1280, 800)] {
      tab.resize(width, height)
      tab.type("Value {number}", "a")
      expect tab.count(css("[role=option]")) == 8
      expect not tab.bounding_box(css("[role=listbox]")).overlaps(tab.bounding_box("Apply"))
      tab.focus("Cancel")
    }
  }

  tab.type("Value 3", "e")
  tab.click("Apply")
  expect tab.is_visible("If First name is a and First name is a and First name is e")
}
