// What the page tests of updating share.
import test_tabs { BrowserTab, css }
import ../page_helpers { go_to }

// Pastes the table, and ticks the columns that aren't ticked already.
pub fn look(tab: BrowserTab, lines: [Str], on: [Str] = ["No"]) {
  go_to(tab, "Members")
  tab.click("Update the list")
  tab.type("Member table", lines.join("\n"))
  tab.click("Look at the changes")
  for column in on {
    if not tab.is_checked(column) { tab.click(column) }
  }
}

pub fn update(tab: BrowserTab, lines: [Str], on: [Str] = ["No"]) {
  look(tab, lines, on)
  tab.click("Apply")
}

pub fn reasons(tab: BrowserTab) -> List<Text> { tab.texts(css(".refusal li")) }

// The headings of the lists that have anything in them.
pub fn counts(tab: BrowserTab) -> List<Text> { tab.texts(css(".changes .count:not(.none)")) }

// The cells of all the open lists, one after another.
pub fn listed(tab: BrowserTab) -> Text { tab.texts(css(".changes details[open] td")).join("|") }
