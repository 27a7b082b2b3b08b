import ./fixtures { mailing_of, passage, when }

fn with_racks(lines: [Str]) -> Mailing {
  racks = passage(2, `{Boats: a rack / # racks}`, only: when("Boats", :above, "0"))
  mailing_of([passage(1, "Hello"), racks], lines)
}

test "members are grouped by their passages, and not by their wordings" {
  review = Review(with_racks(["Boats", "0", "1", "2"]))
  expect review.groups
    == [Group { passages: [1, 2], members: [1, 2] }, Group { passages: [1], members: [0] }]
  expect review.wording_counts.values() == [3, 1, 1]
}

test "each letter is approved, waiting or held" {
  var mailing = with_racks(["Boats", "0", "1", "x"])
  mailing.approve(0)
  expect Review(mailing).entries.map(it => it.status) == [:approved, :waiting, :held]
}

fn names(lines: [Str]) -> List<Text> { Review(with_racks(lines)).entries.map(it => it.name) }

test "a member is called by their name, their first cell or their row" {
  expect names(["No,Forename,Surname,Boat name", "7,Ada,Lee,Swift", "8,,Wu,", "9,,,"])
    == ["Ada Lee", "Wu", "Row 3"]
  expect names(["Who,Boats", "Ada,1"]) == ["Ada"]
}
