import test_tabs { BrowserTab, css }
import ../page_helpers { go_to, open_with, set_cell, tally }
import ../rules/fixtures { mailing_of, passage, when }

with test_tabs

fn open_on_kinds(rows: [Text]) -> BrowserTab {
  passages = [
    passage(1, `Dear {Name},`),
    passage(2, "Pay £90.", only: when("Kind", :equals, "Full")),
    passage(3, "Pay £30.", only: when("Kind", :equals, "Junior")),
  ]
  open_with(mailing_of(passages, "Name,Kind\n{rows.join("\n")}".lines()))
}

fn notice(tab: BrowserTab) -> List<Text> { tab.texts(css(".odd-values :is(h3, li)")) }

test "a mistyped kind is pointed out until it's mended, and holds nothing back" {
  tab = open_on_kinds(["Ada,Full", "Bo,Junior", "Cy,Ful", "Di,", "Ed,FULL"])
  expect tab.texts(css(".sample b")) == ["Ada", "Bo"]
  expect notice(tab) == ["Kind", "Ful 1 member", "(empty) 1 member"]
  tab.click("Approve")
  tab.click("Next")
  tab.click("Approve")
  expect tally(tab) == "5 0 0"

  tab.click("Ful")
  expect tab.texts(css(".prose")) == ["Dear Cy,"]
  tab.click("(empty)")
  expect tab.texts(css(".prose")) == ["Dear Di,"]

  for row in [3, 4] { set_cell(tab, row, 1, "Full") }

  go_to(tab, "Proofread")
  expect tab.count(css(".odd-values")) == 0
}

test "a value that three members share opens the first one's letter" {
  tab = open_on_kinds([
    "A,Social", "B,Honorary", "C,Social", "D,Honorary", "E,Social", "F,Honorary", "G,Social",
  ])
  expect notice(tab) == ["Kind", "Honorary 3 members"]
  tab.click("Honorary")
  expect tab.texts(css(".prose")) == ["Dear B,"]
}

test "ten values are listed for a column, and the rest are counted" {
  count = each(10, 11)
  tab = open_on_kinds(List.filled_by(count, at => "Member {at},K{at}"))
  ten = List.filled_by(10, at => "K{at} 1 member")
  expect notice(tab)[1..] == if count == 10 { ten } else { ten + ["and 1 more"] }
}

test "odd values are shown even when they leave no sample to read" {
  tab = open_with(
    mailing_of([passage(1, "Pay.", only: when("Kind", :equals, "Full"))], ["Name,Kind", "Cy,Ful"])
  )
  tab.click("Ful")
  expect tab.texts(css(".reader h2")) == ["Cy Row 1"]
}
