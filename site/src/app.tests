import json
import test_tabs { css, open_tab }
import ./page_helpers { go_to, limit_passage, on_paper, open_with, tally }
import ./rules/fixtures { approved_club, club, first_pages_save }

with test_tabs

test "the page opens on the example, with an envelope for each member" {
  tab = open_tab("/")
  expect tab.texts(css(".headline")) == ["600 letters. Read 4."]
  expect tab.texts(css(".legend li")) == ["0 approved", "594 to approve", "6 to repair"]
  expect tab.count(css(".wall .is-waiting")) == 594 and tab.count(css(".wall .is-held")) == 6
}

test "a saved mailing comes back with its approvals" {
  tab = open_with(approved_club())
  expect tally(tab) == "4 0 1"
  expect tab.count(css(".unreadable")) == 0
}

test "a mailing that the first page saved still opens" {
  tab = open_with(club())
  tab.store(:local, "mailing", first_pages_save)
  tab.reload()
  expect tally(tab) == "2 1 0" and on_paper(tab) == ["Dear Bo,"]
}

test "a save that calls an incomplete letter approved isn't believed" {
  tab = open_with(club())
  tab.store(:local, "mailing", json.encode(approved_club()).replace(`"Ada"`, `""`))
  tab.reload()
  expect tally(tab) == "3 0 2"
}

test "the page says so if its save can't be read" {
  tab = open_with(club())
  tab.store(:local, "mailing", "not a mailing")
  tab.reload()
  expect tally(tab) == "0 594 6"
  expect tab.count(css(".unreadable")) == 1
}

test "a mailing goes from nothing to paper" {
  tab = open_tab("/")
  tab.click("Start your own mailing")
  tab.click("Replace")
  for step in Step.all {
    go_to(tab, step.label)
    expect tally(tab) == "0 0 0"
  }

  go_to(tab, "Members")
  tab.type("Member table", "Name\tPlots\nAda\t1\n\t3\nCy\t")
  tab.click("Use this table")
  tab.click("Add a passage")
  tab.type("Words", `Dear {name | gardener}, you have {plots: a plot / # plots}.`)
  go_to(tab, "Proofread")
  tab.click("Approve")
  tab.click("Next")
  tab.click("Approve")
  tab.click("Go on to print")
  tab.set_printing(true)
  expect tab.texts(css(".print-run .leaf"))
    == ["Dear Ada, you have a plot.", "Dear gardener, you have 3 plots."]
}

test "the example in README.md runs as it's shown" {
  set_time_limit(2m)
  tab = open_tab("/")
  for target in ["New", "An empty mailing", "Replace"] { tab.click(target) }
  tab.paste("Member table", "Name,Boats,Owed\nAda,1,0\nBo,2,£12\nCy,1,0")
  tab.click("Use this table")
  for words in [
    `Dear {Name},`,
    `We have kept {Boats: a rack / # racks} for you.`,
    `You still owe {Owed}.`,
  ] {
    tab.click("Add a passage")
    tab.type("Words", words)
  }

  limit_passage(tab, "Owed", "is more than", "0")
  go_to(tab, "Proofread")
  expect tab.texts(css(".sample b")) == ["Ada", "Bo"]
  tab.click("Approve")
  expect tally(tab) == "2 1 0"
  for target in ["Next", "Approve", "Go on to print", "Print 3 letters"] { tab.click(target) }
  expect on_paper(tab, paragraphs: ".leaf") == [
    "Dear Ada, We have kept a rack for you.",
    "Dear Bo, We have kept 2 racks for you. You still owe £12.",
    "Dear Cy, We have kept a rack for you.",
  ]
  tab.click("Mark as printed")
  expect on_paper(tab).is_empty() and tab.is_visible("3 letters are already printed.")
}

test "starting over asks first, and can be undone" {
  tab = open_with(approved_club())
  tab.click("New")
  tab.click("An empty mailing")
  tab.click("Cancel")
  tab.click("New")
  tab.click("The rowing club example")
  tab.click("Replace")
  expect tally(tab) == "0 594 6"
  tab.click("Undo")
  expect tally(tab) == "4 0 1"
}

test "nothing that's clicked or typed at random breaks the page" {
  set_time_limit(3m)
  open_with(approved_club()).run_random_steps(150)
}

test "every step fits a phone" {
  set_time_limit(2m)
  tab = open_tab("/")
  tab.resize(360, 740)
  tab.click("Edit Greeting")
  for step in Step.all {
    go_to(tab, step.label)
    expect not tab.overflows_horizontally(css("html"))
  }
}

test "the example's typo is marked as rare, and mending it costs two approvals" {
  set_time_limit(2m)
  tab = open_tab("/")
  for _ in 0..3 {
    tab.click("Approve")
    tab.click("Next")
  }

  tab.click("Approve")
  expect tally(tab) == "594 0 6"
  tab.click(css(".sample b", text: "Zoë Chaudhry"))
  expect tab.texts(css(".note:has(.badge) button")) == ["Fifty years"]
  tab.click("Edit Fifty years")
  tab.type("Words", tab.value("Words").replace("sane", "same"))
  go_to(tab, "Proofread")
  expect tally(tab) == "592 2 6" and not tab.is_visible("Start your own mailing")
}
