import test_tabs { css, wait }
import ../page_helpers { open_passage, tally }

with test_tabs

test "a brace offers the columns, and Enter finishes the blank" {
  tab = open_passage("Thanks")
  tab.type("Words", "Merci à \{ro")
  expect tab.texts(css("[role=option]")) == ["Role"]
  tab.press("enter")
  expect tab.value("Words") == `Merci à {Role}`
  wait(1s)
  expect tab.texts(css(".current .prose")) == ["Merci à cox"]
}

test "a menu inserts a blank at the caret" {
  tab = open_passage("Thanks")
  tab.type("Words", "Olé 🚣 !")
  tab.press("left")
  tab.click("Blank")
  tab.click(css("[role=menuitem]", text: "Name"))
  expect tab.value("Words") == `Olé 🚣 {Name}!` and tab.is_focused("Words")
}

test "an inserted fallback holds its letters back until its words are typed" {
  tab = open_passage("Thanks")
  tab.type("Words", "Our ")
  tab.click("Fallback")
  tab.click(css("[role=menuitem]", text: "Role"))
  wait(1s)
  expect tally(tab) == "2 0 3" and tab.count(css(".slip")) == 1
  tab.press("x")
  expect tab.value("Words") == `Our {Role | x}`
  wait(1s)
  expect tally(tab) == "2 2 1" and tab.count(css(".slip")) == 0
}
