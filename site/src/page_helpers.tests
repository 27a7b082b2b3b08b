// What the page tests share.
import json
import test_tabs { BrowserTab, css, open_blank_tab, role }
import ./rules/fixtures { approved_club }
import ./rules/mailings { Mailing }

pub fn open_with(mailing: Mailing) -> BrowserTab {
  tab = open_blank_tab()
  tab.store(:local, "mailing", json.encode(mailing))
  tab.visit("/")
  tab
}

pub fn saved(tab: BrowserTab) -> Mailing {
  json.decode<Mailing>(tab.stored(:local, "mailing") else panic("nothing was saved"))
}

// The numbers of letters that are approved, waiting and held.
pub fn tally(tab: BrowserTab) -> Text { tab.texts(css(".legend b")).join(" ") }

pub fn go_to(tab: BrowserTab, step: Str) { tab.click(css("[role=tab] span", text: step)) }

// Opens one of the approved club's passages for editing.
pub fn open_passage(title: Str) -> BrowserTab {
  tab = open_with(approved_club())
  go_to(tab, "Letter")
  tab.click("Edit {title}")
  tab
}

pub fn paste_new_table(tab: BrowserTab, lines: [Str]) {
  go_to(tab, "Members")
  tab.click("Paste a new table")
  tab.type("Member table", lines.join("\n"))
  tab.click("Use this table")
}

// Opens an empty mailing, pastes the table and writes the passages, each for everyone. The last
// one is left open.
pub fn start_mailing(lines: [Str], passages: [Str]) -> BrowserTab {
  tab = open_with(Mailing())
  tab.type("Member table", lines.join("\n"))
  tab.click("Use this table")
  for words in passages {
    tab.click("Add a passage")
    tab.type("Words", words)
  }

  tab
}

// Gives the open passage a condition of one rule.
pub fn limit_passage(tab: BrowserTab, column: Str, comparison: Str, value: Str) {
  tab.click(role(:button, "Everyone"))
  tab.click("Add a rule")
  tab.type("Column 1", column)
  tab.type("Test 1", comparison)
  tab.type("Value 1", value)
  tab.click("Apply")
}

pub fn open_row(tab: BrowserTab, row: Int) {
  go_to(tab, "Members")
  tab.click("Edit row {row}")
}

// A cell of the row that's open. Columns are numbered from 0.
pub fn field(column: Int) -> Text { css(".cells label:nth-of-type({column + 1}) textarea") }

pub fn set_cell(tab: BrowserTab, row: Int, column: Int, words: Str) {
  open_row(tab, row)
  tab.type(field(column), words)
  tab.click("Save")
}

pub fn reword_first_passage(tab: BrowserTab, words: Str) {
  go_to(tab, "Proofread")
  tab.click("Edit Passage 1")
  tab.type("Words", words)
}

// Approves the one letter that Proofread opens on, which has to be waiting.
pub fn approve(tab: BrowserTab) {
  go_to(tab, "Proofread")
  tab.click("Approve")
}

// Approves each letter that Proofread asks for, if there are any.
pub fn approve_samples(tab: BrowserTab) {
  go_to(tab, "Proofread")
  loop {
    if tab.is_enabled("Approve") { tab.click("Approve") }
    if tab.is_disabled("Next") { return }
    tab.click("Next")
  }
}

pub fn print_and_mark(tab: BrowserTab, button: Str) {
  go_to(tab, "Print")
  tab.click(button)
  tab.click("Mark as printed")
}

// The paragraphs that the browser's own Print command puts on paper. To the page, that's a
// printing.
pub fn on_paper(tab: BrowserTab, paragraphs: Str = "p") -> List<Text> {
  go_to(tab, "Print")
  tab.set_printing(true)
  printed = tab.texts(css(".print-run {paragraphs}"))
  tab.set_printing(false)
  printed
}
