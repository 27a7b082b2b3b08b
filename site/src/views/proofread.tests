import test_tabs { css }
import ../page_helpers { open_with, tally }
import ../rules/fixtures { approved_club, cells_of, club }

with test_tabs

test "approving the samples in turn approves every complete letter" {
  tab = open_with(club())
  expect tab.texts(css(".headline")) == ["5 letters. Read 2."]
  expect tab.texts(css(".sample b")) == ["Cy", "Bo"]
  expect tab.texts(css(".prose")) == ["Dear Cy,", "You have 2 racks.", "Thank you."]
  expect tab.count(css(".stamp")) == 0
  expect tab.has_text(css(".decision p"), "clears 3 letters")

  tab.click("Approve")
  expect tally(tab) == "3 1 1" and tab.count(css(".stamp")) == 1
  expect tab.texts(css(".headline")) == ["5 letters. Read 1 more."]
  expect tab.texts(css(".sample small")) == ["Approved", "1 unread wording"]
  expect tab.texts(css("[role=tab] .badge")) == ["1", "1"]
  expect tab.texts(css(".coverage")) == ["3 of 4 wordings read"]

  tab.click("Next")
  expect tab.texts(css(".reader h2")) == ["Bo Sample 2 of 2"]
  expect tab.texts(css(".note small")) == ["5 letters · read", "singular · 1 letter · unread"]
  expect tab.has_text(css(".decision p"), "clears 1 letter ")
  tab.click("Approve")
  expect tally(tab) == "4 0 1" and tab.is_disabled("Next")
  expect tab.texts(css(".headline")) == ["5 letters. Repair 1."]
  tab.reload()
  expect tally(tab) == "4 0 1"
}

test "a double click doesn't approve the next sample unseen" {
  tab = open_with(club())
  tab.double_click("Approve")
  tab.double_click("Next")
  expect tally(tab) == "3 1 1"
}

test "a wording that only an incomplete letter has is shown, but can't be approved" {
  var mailing = club()
  mailing.edit_member(2, cells_of("Cy,1,cox"))
  tab = open_with(mailing)
  tab.click(css(".sample b", text: "Row 5"))
  expect tab.texts(css(".prose")) == ["Dear Name is empty,", "You have 3 racks."]
  expect tab.is_disabled("Approve")
}

test "a letter that changed is offered for reading, even if it isn't a sample" {
  var mailing = approved_club()
  mailing.edit_member(0, cells_of("Adah,0,"))
  tab = open_with(mailing)
  expect tab.texts(css(".reader h2")) == ["Adah Row 1"]
  tab.click("Approve")
  expect tally(tab) == "4 0 1"
}

test "the number that an approval will clear counts on what's been read already" {
  var mailing = club()
  mailing.edit_member(4, cells_of("Eve,1,cox"))
  mailing.approve(3)
  tab = open_with(mailing)
  tab.click(css(".wall :nth-child(2)"))
  expect tab.has_text(css(".decision p"), "clears 2 letters") and tally(tab) == "2 3 0"
  tab.click("Approve")
  expect tally(tab) == "4 1 0"
}
