// Addresses of several lines, however they reach the page.
import test_tabs { BrowserTab, css, open_blank_tab }
import ../page_helpers { approve, field, go_to, open_row, open_with, saved, set_cell }
import ../rules/fixtures { lines_of, passage }
import ../rules/mailings { Mailing }
import ../rules/pile { letters_to_print }
import ./update_helpers { counts }

with test_tabs

const address = "\{Name}\n\{Address}"
const file = "No,Name,Address\r\n1,Ada,\"1 Mill Lane\r\nEly\"\r\n2,Bo,\"2 Lock Rwo\r\nBath\"\r\n"

fn give_table(tab: BrowserTab, text: Str, is_chosen: Bool) {
  if is_chosen {
    tab.add_file("members.csv", "text/csv", text.bytes)
    tab.drop_files("Member table", ["members.csv"])
  } else {
    tab.paste("Member table", text)
  }
}

fn open_on_table(text: Str, is_chosen: Bool = false) -> BrowserTab {
  tab = open_with(Mailing([passage(1, address)]))
  give_table(tab, text, is_chosen)
  tab.click("Use this table")
  tab
}

fn letters(mailing: Mailing) -> List<Text> {
  mailing.members.flat_map(it => lines_of(mailing.letter(it))).map(it => it.replace("\n", " / "))
}

fn expect_no_change(tab: BrowserTab, is_chosen: Bool) {
  go_to(tab, "Members")
  tab.click("Update the list")
  give_table(tab, file, is_chosen)
  for target in ["Look at the changes", "No"] { tab.click(target) }
  expect counts(tab) == ["1 edit is kept"] and tab.is_visible("Nothing would change.")
  tab.click("Apply")
  expect letters(saved(tab)) == ["Ada / 1 Mill Lane / Ely", "Bo / 2 Lock Row / Bath"]
  go_to(tab, "Print")
  expect tab.is_visible("Print 0 letters") and tab.is_visible("2 letters are already printed.")
}

test "the same table keeps a repair, whether it's chosen or pasted first" {
  set_time_limit(2m)
  is_chosen_first = each(true, false)
  tab = open_on_table(file, is_chosen: is_chosen_first)
  set_cell(tab, 2, 2, "2 Lock Row\nBath")
  go_to(tab, "Proofread")
  for target in ["Approve", "Go on to print", "Print 2 letters", "Mark as printed"] {
    tab.click(target)
  }

  expect_no_change(tab, not is_chosen_first)
}

test "the same table keeps a repair that an older page saved" {
  set_time_limit(2m)
  older = `{"columns":["No","Name","Address"],"members":[`
    + `{"id":1,"cells":["1","Ada","1 Mill Lane\r\nEly"],"stage":"printed"},`
    + `{"id":2,"cells":["2","Bo","2 Lock Row\nBath"],"stage":"printed",`
    + `"table_cells":["2","Bo","2 Lock Rwo\r\nBath"]}],`
    + `"passages":[{"id":1,"title":"","condition":{"rules":[],"joiner":"all_of"},`
    + `"template":"{Name}\n{Address}"}],`
    + `"mapping":{"sources":{"no":{"column":0},"name":{"column":1},"address":{"column":2}}},`
    + `"proofread":[{"passage":1,"turns":["plain","plain","plain"]}],"has_strict_numbers":true}`
  tab = open_blank_tab()
  tab.store(:local, "mailing", older)
  tab.visit("/")
  expect_no_change(tab, each(true, false))
}

test "respelling an older page's breaks leaves no second copy of its save to take up room" {
  var older = Mailing([passage(1, address)])
  older.replace_table(["Name", "Address"], [["Ada", "1 Mill Lane\r\nEly"]])
  tab = open_with(older)
  tab.click("Approve")
  expect letters(saved(tab)) == ["Ada / 1 Mill Lane / Ely"]
  expect tab.stored(:local, "mailing.replaced") is none
}

test "a file with old Mac line ends keeps the lines of an address apart" {
  tab = open_on_table("Name,Address\rAda,\"1 Mill Lane\rEly\"\r", is_chosen: true)
  expect letters(saved(tab)) == ["Ada / 1 Mill Lane / Ely"]
}

fn open_repair_list() -> BrowserTab {
  tab = open_on_table("Name,Address\nAda,\"1 Mill Lane\nEly\"\nBo,\nCy,")
  go_to(tab, "Repair")
  tab
}

test "an empty cell can be given two lines, by typing or by pasting" {
  set_time_limit(2m)
  tab = open_repair_list()
  tab.click("Repair row 2")
  expect tab.is_visible("Shift+Enter starts a new line.")
  tab.type("Address", "2 Lock Row")
  for key in ["shift+enter", "B", "a", "t", "h", "enter"] { tab.press(key) }
  tab.click("Repair row 3")
  tab.paste("Address", "3 Weir View\nWells")
  tab.click("Save")
  approve(tab)
  expect letters_to_print(saved(tab)).flat_map(lines_of).map(it => it.replace("\n", " / "))
    == ["Ada / 1 Mill Lane / Ely", "Bo / 2 Lock Row / Bath", "Cy / 3 Weir View / Wells"]
}

// Its cells have nothing, one line and two lines.
fn open_row_of_each_height() -> BrowserTab {
  tab = open_on_table("Note,Name,Address\n,Ada,\"1 Mill Lane\nEly\"")
  open_row(tab, 1)
  tab
}

test "any cell takes the lines that it's given, whatever it held" {
  set_time_limit(3m)
  (column, pasted_break) = (each(0..3), each(none, some("\n"), some("\r\n"), some("\u{b}")))
  tab = open_row_of_each_height()
  var expected = copy saved(tab).members[0].cells
  tab.type(field(column), "a")
  if pasted_break is some(written) {
    tab.paste(field(column), "{written}b{written}")
  } else {
    for key in ["shift+enter", "b"] { tab.press(key) }
  }

  tab.click("Save")
  expected[column] = "a\nb"
  expect saved(tab).members[0].cells == expected
}

test "Enter alone saves the row, except in a cell that had several lines" {
  set_time_limit(2m)
  column = each(0..3)
  tab = open_row_of_each_height()
  tab.type(field(column), "a")
  tab.press("enter")
  if column == 2 {
    tab.press("b")
    tab.click("Save")
  }

  expect tab.count(css("dialog")) == 0
  expect saved(tab).members[0].cells[column] == if column == 2 { "a\nb" } else { "a" }
}
