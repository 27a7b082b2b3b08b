import json
import test_tabs { BrowserTab, css, wait }
import ../page_helpers { go_to, open_with, tally }
import ../rules/fixtures { approved_club }
import ../rules/mailings { Mailing }

with test_tabs

fn open_paste_form() -> BrowserTab {
  tab = open_with(approved_club())
  go_to(tab, "Members")
  tab.click("Paste a new table")
  tab
}

test "a pasted table replaces the members, and their approvals" {
  tab = open_paste_form()
  tab.type("Member table", "Role\tBoats\tName\tAge\n\t1\tEve\t9\ncox\tx\tFlo\t70")
  expect tab.texts(css(".reading")) == ["2 members, with Role, Boats, Name, Age."]
  tab.click("Use this table")
  expect tally(tab) == "0 1 1"
  expect tab.texts(css("tbody td")).join("|") == "1|To approve||1|Eve|9||2|To repair|cox|x|Flo|70|"

  tab.click("To approve: letter to Eve")
  expect tab.texts(css(".prose")) == ["Dear Eve,", "You have a rack."]
}

test "a bad table is explained, and canceling changes nothing" {
  tab = open_paste_form()
  tab.type("Member table", "Name,Boats\nLee, Jr,2")
  expect tab.has_text(css(".reading"), "Line 2 has more cells")
    and tab.is_disabled("Use this table")
  tab.click("Cancel")
  expect tally(tab) == "4 0 1"
}

test "a file can be dropped, if it's text" {
  tab = open_paste_form()
  tab.add_file("club.xlsx", "application/zip", [0x50, 0xff, 0xfe])
  tab.drop_files("Member table", ["club.xlsx"])
  expect tab.has_text(css(".reading"), "isn’t plain text")

  tab.add_file("club.csv", "text/csv", "Name\nEve".bytes)
  tab.drop_files("Member table", ["club.csv"])
  expect tab.texts(css(".reading")) == ["1 member, with Name."]
  tab.click("Use this table")
  expect tab.texts(css("tbody td")) == ["1", "To repair", "Eve", ""]
}

test "the table can be downloaded" {
  tab = open_with(approved_club())
  go_to(tab, "Members")
  tab.click("Download as CSV")
  expect tab.downloads()[0].text()
    == "\u{feff}Name,Boats,Role\r\nAda,0,\r\nBo,1,\r\nCy,2,cox\r\nDi,0,coach\r\n,3,\r\n"
}

test "the search looks in the pasted columns" {
  tab = open_with(approved_club())
  go_to(tab, "Members")
  tab.type("Search", "coach")
  wait(1s)
  expect tab.texts(css("tbody td")) == ["4", "Approved", "Di", "0", "coach", ""]
}

test "a table that's half typed is still there after a look at the letter" {
  tab = open_with(Mailing())
  tab.type("Member table", "Name\nAda")
  go_to(tab, "Letter")
  go_to(tab, "Members")
  expect tab.value("Member table") == "Name\nAda"
}

type Interruption = wrong_file | other_step | other_tab

test "a typed table is kept until it's used or canceled" {
  set_time_limit(3m)
  tab = open_with(Mailing())
  tab.type("Member table", "Name\nAda")
  match Interruption.all[each(0..Interruption.all.size)] {
    :wrong_file => {
      tab.add_file("club.xlsx", "application/zip", [0x50, 0xff, 0xfe])
      tab.drop_files("Member table", ["club.xlsx"])
    }
    :other_step => for step in ["Print", "Members"] { go_to(tab, step) }
    :other_tab => {
      tab.store(:local, "mailing", json.encode(approved_club()))
      tab.click("Paste a new table")
    }
  }

  expect tab.value("Member table") == "Name\nAda"
  for button in ["Use this table", "Cancel"] {
    tab.click(button)
    go_to(tab, "Members")
    tab.click("Paste a new table")
    expect tab.value("Member table") == ""
    tab.type("Member table", "Name")
  }
}
