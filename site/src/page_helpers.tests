// What the page tests share.
import json
import test_tabs { BrowserTab, css, open_blank_tab }
import ./rules/fixtures { approved_club }
import ./rules/mailings { Mailing }

pub fn open_with(mailing: Mailing) -> BrowserTab {
  tab = open_blank_tab()
  tab.store(:local, "mailing", json.encode(mailing))
  tab.visit("/")
  tab
}

// The numbers of letters that are approved, waiting and held.
pub fn tally(tab: BrowserTab) -> Text { tab.texts(css(".legend b")).join(" ") }

pub fn go_to(tab: BrowserTab, step: Str) { tab.click(css("[role=tab] span", text: step)) }

// Opens one of the approved club's passages for editing.
pub fn open_passage(title: Str) -> BrowserTab {
  tab = open_with(approved_club())
  go_to(tab, "Letter")
  tab.click("Edit {title}")
  tab
}
