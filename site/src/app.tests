import json
import test_tabs { css, open_tab }
import ./page_helpers { approved_club, club, open_with, tally }

with test_tabs

test "the page opens on the example, with an envelope for each member" {
  tab = open_tab("/")
  expect tab.texts(css(".headline")) == ["600 letters. Read 4."]
  expect tab.texts(css(".legend li")) == ["0 approved", "594 to approve", "6 to repair"]
  expect tab.count(css(".wall .is-waiting")) == 594 and tab.count(css(".wall .is-held")) == 6
}

test "a saved mailing comes back with its approvals" {
  tab = open_with(approved_club())
  expect tally(tab) == "4 0 1"
  expect tab.count(css(".unreadable")) == 0
}

test "a save that calls an incomplete letter approved isn't believed" {
  tab = open_with(club())
  tab.store(:local, "mailing", json.encode(approved_club()).replace(`"Ada"`, `""`))
  tab.reload()
  expect tally(tab) == "3 0 2"
}

test "the page says so if its save can't be read" {
  tab = open_with(club())
  tab.store(:local, "mailing", "not a mailing")
  tab.reload()
  expect tally(tab) == "0 594 6"
  expect tab.count(css(".unreadable")) == 1
}
