import ./fixtures { cells_of, passage, when }
import ./letters { compose }
import ./mapping { Mapping }

// Each row is a name, a number of boats and a role.
fn letters_for(rows: [Str]) -> List<Letter> {
  passages = [
    passage(1, `Dear {Name},`),
    passage(2, `{Boats: a boat / # boats}`, only: when("Boats", :above, "0")),
    passage(3, "Thank you", only: when("Role", :filled)),
  ]
  mapping = Mapping(["Name", "Boats", "Role"])
  rows.map(row => compose(passages, mapping, cells_of(row)))
}

test "no letters need no samples" { expect pick([]).is_empty() }

test "one letter is enough if it has everything" {
  expect pick(letters_for(["Ada,0,", "Bo,2,", "Cy,0,cox", "Di,3,coach"])) == [3]
}

test "a singular and a plural each get a sample" {
  expect pick(letters_for(["Ada,2,", "Bo,3,", "Cy,1,", "Di,0,"])) == [2, 0]
}

test "two complete letters are preferred to an incomplete one that has everything" {
  expect pick(letters_for([",2,cox", "Bo,2,", "Cy,0,cox"])) == [1, 2]
}

test "a passage that only an incomplete letter has is still shown" {
  expect pick(letters_for([",0,cox", ",2,", "Cy,2,"])) == [2, 0]
}

test "reading starts with the sample that does for most, and ends with those to repair" {
  letters = letters_for([",2,cox", "Bo,1,", "Cy,2,", "Di,3,"])
  expect pick(letters) == [1, 2, 0]
  expect in_reading_order(letters) == [2, 1, 0]
}
