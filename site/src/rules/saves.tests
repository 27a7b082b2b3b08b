import ./fixtures { approved_club, club, mailing_of, passage, when }

// Earlier pages took these cells for good ones, and saved their letters as approved.
test "a save with a cell that's no longer trusted loses that approval, and nothing else" {
  (name, boats) = each(
    ("\u{1a}", "2"),
    ("########", "2"),
    ("Cy", "0,500"),
    ("#N/A\u{200b}", "2"),
    ("#BEZUG!", "2"),
    ("Cy", "2E0"),
    ("Cy", "€2.000"),
  )
  var saved = approved_club().stand_in()
  saved.members[2].cells = [name, boats, "cox"]
  loaded = json.try_decode<Mailing>(json.encode(saved))
  saved.members[2].stage = :unapproved
  expect loaded?.stand_in() == saved
}

// With the greeting's id, the thanks would pass as read along with the greeting.
test "a save in which two passages share an id is refused" {
  var saved = mailing_of(
    [passage(1, "Hello"), passage(2, "Thanks", only: when("Role", :filled))],
    ["Role", "", "cox"],
  ).stand_in()
  expect json.try_decode<Mailing>(json.encode(saved)) is not none
  saved.passages[1].id = 1
  expect json.try_decode<Mailing>(json.encode(saved)) is none
}

test "a save in which two members share an id is refused" {
  var saved = club().stand_in()
  saved.members.reverse()
  expect json.try_decode<Mailing>(json.encode(saved)) is not none
  saved.members[0].id = 1
  expect json.try_decode<Mailing>(json.encode(saved)) is none
}
