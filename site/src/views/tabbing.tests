// Correcting a row by the keys.
import test_tabs { BrowserTab, css }
import ../page_helpers { go_to, open_with }
import ../rules/fixtures { cells_of, passage }
import ../rules/mailings { Mailing }
import ./update_helpers { saved }

with test_tabs

const rows: List<Str> = ["1,Ada,Ely,£5", "2,Bo,Sedge\nBath,£6", "3,Cy,#N/A,£7"]

// Ada's and Bo's letters are approved, and Cy's waits for repair.
fn open_dues() -> BrowserTab {
  var mailing = Mailing([passage(1, `Dear {Name} of {Town}, you owe {Owed}.`)])
  mailing.replace_table(cells_of("No,Name,Town,Owed"), rows.map(cells_of))
  mailing.approve(0)
  open_with(mailing)
}

fn open_row(tab: BrowserTab, row: Int) {
  go_to(tab, "Members")
  tab.click("Edit row {row}")
}

fn field(column: Int) -> Text { css(".cells label:nth-of-type({column + 1}) textarea") }

fn press_tab(tab: BrowserTab, times: Int = 1) {
  for _ in 0..times { tab.press("tab") }
}

// A key at a time, since `tab.type` would replace the cell whatever was selected.
fn key_in(tab: BrowserTab, words: Str) {
  for character in words.chars {
    tab.press(if character == ' ' { "space" } else { "{character}" })
  }
}

fn save_row(tab: BrowserTab, row: Int) -> Text {
  tab.click("Save")
  saved(tab).members[row - 1].cells.join(",")
}

test "what's typed after Tab takes the place of a cell's words" {
  tab = open_dues()
  open_row(tab, 1)
  press_tab(tab, times: 2)
  key_in(tab, "York")
  press_tab(tab)
  key_in(tab, "£9")
  tab.press("enter")
  go_to(tab, "Proofread")
  tab.click("Approve")
  go_to(tab, "Print")
  expect tab.texts(css(".pile p")) == ["Dear Ada of York, you owe £9."]
}

test "so does what's typed after Shift+Tab" {
  tab = open_dues()
  open_row(tab, 1)
  press_tab(tab, times: 3)
  tab.press("shift+tab")
  key_in(tab, "Hull")
  expect save_row(tab, 1) == "1,Ada,Hull,£5"
}

test "typing adds to a cell of several lines" {
  tab = open_dues()
  open_row(tab, 2)
  press_tab(tab, times: 2)
  key_in(tab, " Spa")
  press_tab(tab)
  key_in(tab, "£8")
  expect save_row(tab, 2) == "2,Bo,Sedge\nBath Spa,£8"
}

test "typing adds to a cell that has just been given a second line" {
  tab = open_dues()
  open_row(tab, 1)
  press_tab(tab, times: 2)
  key_in(tab, "York")
  tab.press("shift+enter")
  key_in(tab, "North")
  for key in ["tab", "shift+tab"] { tab.press(key) }
  key_in(tab, " Riding")
  expect save_row(tab, 1) == "1,Ada,York\nNorth Riding,£5"
}

test "a click selects nothing" {
  tab = open_dues()
  open_row(tab, 1)
  tab.point_at(field(2), 40.0, 18.0)
  tab.pointer_down()
  tab.pointer_up()
  key_in(tab, " Cambs")
  expect save_row(tab, 1) == "1,Ada,Ely Cambs,£5"
}

test "a look at another of the browser's tabs leaves the caret where it was" {
  tab = open_dues()
  open_row(tab, 1)
  press_tab(tab)
  key_in(tab, "Ad")
  tab.hide()
  tab.show()
  key_in(tab, "ah")
  expect save_row(tab, 1) == "1,Adah,Ely,£5"
}

test "tabbing through a row changes no cell, approval or mark" {
  set_time_limit(2m)
  tab = open_dues()
  go_to(tab, "Print")
  for target in ["Print 2 letters", "Mark as printed"] { tab.click(target) }
  before = saved(tab)
  for row in [1, 2] {
    open_row(tab, row)
    press_tab(tab, times: 4)
    expect save_row(tab, row) == rows[row - 1]
  }

  expect saved(tab) == before
  go_to(tab, "Print")
  expect tab.is_visible("Print 0 letters") and tab.is_visible("2 letters are already printed.")
}

test "opening a row puts the caret at the end of its first cell, or of the one to repair" {
  tab = open_dues()
  open_row(tab, 1)
  key_in(tab, "a")
  expect save_row(tab, 1) == "1a,Ada,Ely,£5"
  go_to(tab, "Repair")
  tab.press_in("Repair row 3", "enter")
  key_in(tab, "a")
  expect save_row(tab, 3) == "3,Cy,#N/Aa,£7"
}
