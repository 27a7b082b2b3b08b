// The offer to mark letters as printed, from the moment that they're sent.
import test_tabs { BrowserTab, css }
import ../page_helpers { go_to, open_with, tally }
import ../rules/fixtures { mailing_of, passage }

with test_tabs

const table: List<Str> = ["Name,Town", "Ada,Ely", "Bo,Bath", "Cy,"]

type Command = button | browsers_own

fn send(tab: BrowserTab, command: Command) {
  go_to(tab, "Print")
  if command == :button {
    tab.click(css(".printing .primary"))
  } else {
    tab.set_printing(true)
    tab.set_printing(false)
  }
}

// Ada's and Bo's letters have gone to the printer, and Cy's waits for repair.
fn open_two_sent(command: Command = :button) -> BrowserTab {
  var mailing = mailing_of([passage(1, `Dear {Name} of {Town},`)], table)
  mailing.approve(0)
  tab = open_with(mailing)
  send(tab, command)
  tab
}

fn set_town(tab: BrowserTab, row: Int, town: Str) {
  go_to(tab, "Members")
  tab.click("Edit row {row}")
  tab.type(css(".cells label:last-of-type > *"), town)
  tab.click("Save")
}

fn approve(tab: BrowserTab) {
  go_to(tab, "Proofread")
  if tab.is_enabled("Approve") { tab.click("Approve") }
}

// How many letters the offer says that it's for, if there is one.
fn offer(tab: BrowserTab) -> Int? {
  go_to(tab, "Print")
  if not tab.is_visible("Mark as printed") { return none }
  tab.texts(css(".printing .card"))[0].words().list().filter_map(it => it.to_int()).first()
}

// Leafs through it, since a look at the paper would be another printing.
fn pile(tab: BrowserTab) -> List<Text> {
  go_to(tab, "Print")
  var letters = List<Text>()
  while tab.texts(css(".pile p")) is [letter] and not letters.has(letter) {
    letters.push(letter)
    tab.click("Next letter")
  }

  letters.sorted()
}

test "two letters can be marked after a third has joined the pile" {
  set_time_limit(2m)
  tab = open_two_sent(command: each(Command.button, Command.browsers_own))
  go_to(tab, "Repair")
  tab.click("Repair row 3")
  tab.type("Town", "Wells")
  tab.click("Save")
  approve(tab)
  expect offer(tab) == 2 and tab.is_visible("Print 3 letters")
  tab.click("Mark as printed")
  expect offer(tab) is none and tab.is_visible("2 letters are already printed.")
  expect pile(tab) == ["Dear Cy of Wells,"]
}

test "a letter is marked as it was sent, though it has changed since" {
  set_time_limit(2m)
  tab = open_two_sent()
  set_town(tab, 2, "York")
  expect offer(tab) == 2
  tab.click("Mark as printed")
  expect tab.is_visible("1 letter is already printed.") and tally(tab) == "1 1 1"
  approve(tab)
  expect pile(tab) == ["Dear Bo of York,"]
  set_town(tab, 2, "Bath")
  approve(tab)
  expect pile(tab).is_empty() and tab.is_visible("2 letters are already printed.")
}
