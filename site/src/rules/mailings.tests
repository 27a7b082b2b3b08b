import ./fixtures { lines_of, mailing_of, passage, when }

fn club() -> Mailing {
  passages = [
    passage(1, `Dear {Name},`),
    passage(2, `{Boats: a rack / # racks}`, only: when("Boats", :above, "0")),
    passage(3, "Thanks", only: when("Role", :filled)),
  ]
  mailing_of(passages, ["Name,Boats,Role", "Ada,0,", "Bo,1,", "Cy,2,cox", "Di,0,coach", ",3,"])
}

fn approved_club() -> Mailing {
  var mailing = club()
  mailing.approve(1)
  mailing.approve(2)
  mailing
}

fn approved(mailing: Mailing) -> List<Text> {
  mailing.members.filter(member => member.is_approved).map(member => member.cells[0])
}

test "a sample approves the complete letters that have no other wording" {
  var mailing = club()
  mailing.approve(2)
  expect mailing.approved_letters().map(letter => lines_of(letter).join(" "))
    == ["Dear Ada,", "Dear Cy, 2 racks Thanks", "Dear Di, Thanks"]
}

test "an incomplete letter can't be approved, and vouches for no other" {
  var mailing = club()
  mailing.approve(4)
  expect approved(mailing).is_empty()
}

test "new words withdraw approval from all who get the passage, even if theirs read the same" {
  var mailing = approved_club()
  mailing.edit_passage(1, Template(`{Boats: one rack / # racks}`), when("Boats", :above, "0"))
  expect approved(mailing) == ["Ada", "Di"]
  mailing.approve(1)
  expect approved(mailing) == ["Ada", "Bo", "Di"]
}

test "a new condition withdraws approval from those who lose the passage and those who gain it" {
  var mailing = approved_club()
  mailing.edit_passage(2, Template("Thanks"), when("Name", :equals, "Ada"))
  expect approved(mailing) == ["Bo"]
}

test "an edit that changes nothing withdraws nothing" {
  var mailing = approved_club()
  mailing.edit_passage(2, Template("Thanks"), when("Role", :filled))
  expect approved(mailing) == ["Ada", "Bo", "Cy", "Di"]
}
