// The offer to mark letters as printed, from the moment that they're sent.
import json
import test_tabs { BrowserTab, css, open_tab }
import ../page_helpers {
  approve, approve_samples, go_to, open_row, open_with, paste_new_table, reword_first_passage,
  saved, set_cell, start_mailing, tally,
}
import ../rules/fixtures { mailing_of, passage }
import ./update_helpers { update }

with test_tabs

const table: List<Str> = ["Name,Town", "Ada,Ely", "Bo,Bath", "Cy,"]
const town = 1

type Command = button | browsers_own

fn send(tab: BrowserTab, command: Command) {
  go_to(tab, "Print")
  if command == :button {
    tab.click(css(".printing .primary"))
  } else {
    tab.set_printing(true)
    tab.set_printing(false)
  }
}

// Ada's and Bo's letters have gone to the printer, and Cy's waits for repair.
fn open_two_sent(command: Command = :button) -> BrowserTab {
  var mailing = mailing_of([passage(1, `Dear {Name} of {Town},`)], table)
  mailing.approve(0)
  tab = open_with(mailing)
  send(tab, command)
  tab
}

// How many letters the offer says that it's for, if there is one.
fn offer(tab: BrowserTab) -> Int? {
  go_to(tab, "Print")
  if not tab.is_visible("Mark as printed") { return none }
  tab.texts(css(".printing .card"))[0].words().list().filter_map(it => it.to_int()).first()
}

// Reads letters of one paragraph on the screen, since `on_paper` would be another printing.
fn leaf_through_pile(tab: BrowserTab) -> List<Text> {
  go_to(tab, "Print")
  var letters = List<Text>()
  while tab.texts(css(".pile p")) is [letter] and not letters.has(letter) {
    letters.push(letter)
    tab.click("Next letter")
  }

  letters.sorted()
}

test "two letters can be marked after a third has joined the pile" {
  set_time_limit(2m)
  tab = open_two_sent(command: each(Command.button, Command.browsers_own))
  go_to(tab, "Repair")
  tab.click("Repair row 3")
  tab.type("Town", "Wells")
  tab.click("Save")
  approve(tab)
  expect offer(tab) == 2 and tab.is_visible("Print 3 letters")
  tab.click("Mark as printed")
  expect offer(tab) is none and tab.is_visible("2 letters are already printed.")
  expect leaf_through_pile(tab) == ["Dear Cy of Wells,"]
}

test "a letter is marked as it was sent, though it has changed since" {
  set_time_limit(2m)
  tab = open_two_sent()
  set_cell(tab, 2, town, "York")
  expect offer(tab) == 2
  tab.click("Mark as printed")
  expect tab.is_visible("1 letter is already printed.") and tally(tab) == "1 1 1"
  approve(tab)
  expect leaf_through_pile(tab) == ["Dear Bo of York,"]
  set_cell(tab, 2, town, "Bath")
  approve(tab)
  expect leaf_through_pile(tab).is_empty() and tab.is_visible("2 letters are already printed.")
}

// What can happen after Ada's and Bo's letters are sent, how many letters the offer is then for,
// and who is still owed one once they're marked.
table Meanwhile   | offer: Int? | owed: Str {
  reworded        | 2           | "Ada Bo"
  reworded_back   | 2           | ""
  bo_removed      | 1           | ""
  removal_undone  | 2           | ""
  bo_moved        | 2           | "Bo Di"
  bo_rejoined     | 1           | "Bo"
  number_reused   | 2           | "Ed"
  printed_again   | 3           | ""
  hint_printed    | 2           | ""
  nothing_printed | 2           | ""
  mended_in_a_tab | 2           | "Cy"
  reloaded        | none        | "Ada Bo"
  new_table       | none        | "Ada Bo"
  table_in_a_tab  | none        | "Ada Bo"
  table_undone    | none        | "Ada Bo"
}

fn play(tab: BrowserTab, meanwhile: Meanwhile) {
  match meanwhile {
    :reworded => reword_first_passage(tab, `Hello {Name} of {Town},`)
    :reworded_back => for words in ["Hello", `Dear {Name} of {Town}, `] {
      reword_first_passage(tab, words)
    }
    :bo_removed | :removal_undone => {
      open_row(tab, 2)
      tab.click("Remove from the list")
      if meanwhile == :removal_undone { tab.click("Undo") }
    }
    :bo_moved => update(tab, ["Name,Town", "Di,Rye", "Bo,York", "Ada,Ely"], on: ["Name"])
    :bo_rejoined => for lines in [table[..2], table] { update(tab, lines, on: ["Name"]) }
    :number_reused => {
      update(tab, table + ["Di,Rye"], on: ["Name"])
      approve(tab)
      send(tab, :button)
      for _ in 0..2 { tab.click("Undo") }
      update(tab, table + ["Ed,Rye"], on: ["Name"])
    }
    :printed_again => {
      set_cell(tab, 3, town, "Wells")
      approve(tab)
      send(tab, :browsers_own)
    }
    :hint_printed => {
      go_to(tab, "Repair")
      for is_printing in [true, false] { tab.set_printing(is_printing) }
    }
    :nothing_printed => {
      reword_first_passage(tab, `Dear {Name} of {Town}, `)
      send(tab, :browsers_own)
    }
    :mended_in_a_tab => set_cell(open_tab("/"), 3, town, "Wells")
    :reloaded => tab.reload()
    :new_table => paste_new_table(tab, table)
    :table_in_a_tab => paste_new_table(open_tab("/"), table)
    :table_undone => {
      paste_new_table(tab, table)
      approve(tab)
      send(tab, :button)
      for _ in 0..2 { tab.click("Undo") }
    }
  }
}

test "whatever happens before marking, just those who weren't sent their letter are owed it" {
  set_time_limit(5m)
  meanwhile = Meanwhile.all[each(0..Meanwhile.all.size)]
  tab = open_two_sent()
  play(tab, meanwhile)
  expect offer(tab) == meanwhile.offer
  approvals = tally(tab)
  if meanwhile.offer is not none { tab.click("Mark as printed") }
  expect offer(tab) is none and tally(tab) == approvals
  approve_samples(tab)
  expect leaf_through_pile(tab).map(letter => letter.words().list()[1]).join(" ") == meanwhile.owed
}

test "a new mailing ends the offer, even if it's the same example again" {
  set_time_limit(3m)
  tab = open_tab("/")
  tab.click("Approve")
  send(tab, :button)
  expect offer(tab) is not none
  for target in ["New", "The rowing club example", "Replace"] { tab.click(target) }
  expect offer(tab) is none
}

test "marking waits for a look at a change that the tab had missed, and a double click is one" {
  set_time_limit(2m)
  tab = open_two_sent()
  var theirs = saved(tab)
  theirs.remove_member(1)
  tab.store(:local, "mailing", json.encode(theirs), is_heard: false)
  tab.click("Mark as printed")
  expect saved(tab) == theirs and offer(tab) == 1
  tab.double_click("Mark as printed")
  expect offer(tab) is none and leaf_through_pile(tab).is_empty()
}

fn start_with_two_sent() -> BrowserTab {
  tab = start_mailing(table[..3], [`Dear {Name},`])
  approve(tab)
  send(tab, :button)
  tab
}

test "a new table ends the offer, and undoing it brings the offer back" {
  set_time_limit(2m)
  tab = start_with_two_sent()
  paste_new_table(tab, ["Name,Town", "Cy,York"])
  expect offer(tab) is none
  tab.click("Undo")
  expect offer(tab) == 2
  tab.click("Mark as printed")
  expect leaf_through_pile(tab).is_empty() and tab.is_visible("2 letters are already printed.")
}

test "undoing a marking puts the letters on the pile, with no offer to mark them" {
  set_time_limit(2m)
  tab = start_with_two_sent()
  for target in ["Mark as printed", "Undo"] { tab.click(target) }
  expect leaf_through_pile(tab) == ["Dear Ada,", "Dear Bo,"] and offer(tab) is none
}

test "the paper and the type size last through a reload, and print nothing again" {
  set_time_limit(2m)
  tab = start_with_two_sent()
  tab.click("Mark as printed")
  tab.type("Paper", "US Letter")
  tab.type("Type size", "9 point")
  tab.reload()
  go_to(tab, "Print")
  expect tab.value("Paper") == "us_letter" and tab.value("Type size") == "9"
  expect leaf_through_pile(tab).is_empty() and tab.is_visible("2 letters are already printed.")
}
