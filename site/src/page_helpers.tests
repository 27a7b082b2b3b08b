// What the page tests share.
import json
import test_tabs { BrowserTab, css, open_blank_tab }
import ./rules/fixtures { mailing_of, passage, when }
import ./rules/letters { Passage }
import ./rules/mailings { Mailing }

// Small enough to work out by hand. Cy's and Bo's letters show everything, and the fifth row has
// no name.
pub fn club() -> Mailing {
  racks = passage(2, `You have {Boats: a rack / # racks}.`, only: when("Boats", :above, "0"))
  passages = [
    Passage { ..passage(1, `Dear {Name},`), title: "Greeting" },
    Passage { ..racks, title: "Racks" },
    Passage { ..passage(3, "Thank you.", only: when("Role", :filled)), title: "Thanks" },
  ]
  mailing_of(passages, ["Name,Boats,Role", "Ada,0,", "Bo,1,", "Cy,2,cox", "Di,0,coach", ",3,"])
}

pub fn approved_club() -> Mailing {
  var mailing = club()
  mailing.approve(1)
  mailing.approve(2)
  mailing
}

pub fn open_with(mailing: Mailing) -> BrowserTab {
  tab = open_blank_tab()
  tab.store(:local, "mailing", json.encode(mailing))
  tab.visit("/")
  tab
}

// The numbers of letters that are approved, waiting and held.
pub fn tally(tab: BrowserTab) -> Text { tab.texts(css(".legend b")).join(" ") }

pub fn go_to(tab: BrowserTab, step: Str) { tab.click(css("[role=tab] span", text: step)) }

// Opens one of the approved club's passages for editing.
pub fn open_passage(title: Str) -> BrowserTab {
  tab = open_with(approved_club())
  go_to(tab, "Letter")
  tab.click("Edit {title}")
  tab
}
