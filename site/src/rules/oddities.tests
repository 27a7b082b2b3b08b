import ./conditions { Condition }
import ./fixtures { mailing_of, passage, when }
import ./mapping { Mapping }
import ./templates { Blank }

fn billed(audiences: [Condition], lines: [Str]) -> Mailing {
  mailing_of(
    List.filled_by(audiences.size, at => passage(at + 1, "Pay.", only: audiences[at])),
    lines,
  )
}

fn listed(mailing: Mailing) -> List<Text> {
  find(mailing).flat_map(
    it => it.oddities.map(
      odd => "{mailing.columns[it.column]}: {mailing.members[odd.first].cells[it.column]} {odd.count}"
    )
  )
}

const kinds: List<Condition> = [when("Kind", :equals, "Full"), when("Kind", :differs, "Junior")]

test "a value that no rule names is odd, even if it's empty" {
  expect listed(billed(kinds, ["Kind", "Full", "Junior", "Ful", "", "FULL"]))
    == ["Kind: Ful 1", "Kind:  1"]
  expect find(billed(kinds, ["Kind", "Full"])).is_empty()
    and find(billed(kinds, ["Kind"])).is_empty()
}

test "a value that three members have is odd, and one that four have isn't" {
  lines: List<Str> = [
    "Kind", "Social", "Honorary", "Social", "honorary", "SOCIAL", "Honorary", "Social",
  ]
  expect listed(billed(kinds, lines)) == ["Kind: Honorary 3"]
}

test "a column is looked at only if it's compared with words by is or is not" {
  other = each(
    when("Kind", :equals, "£20"),
    when("Kind", :differs, ""),
    when("Kind", :contains, "Full"),
    when("Kind", :filled, "Full"),
  )
  expect find(billed([other], ["Kind", "Ful"])).is_empty()
  expect listed(billed([other, when("Kind", :differs, "2E1")], ["Kind", "2e1", "Full", "20", ""]))
    == ["Kind: Full 1", "Kind: 20 1", "Kind:  1"]
}

test "a rule is on the column that its blank is mapped to" {
  var mailing = billed(
    [when("Town", :equals, "Ely"), when("Kind", :equals, "Full"), when("Sort", :equals, "Junior")],
    ["Kind,Town", "Junior,Full", "Ely,Ely"],
  )
  expect listed(mailing) == ["Kind: Junior 1", "Kind: Ely 1", "Town: Full 1"]
  mailing.map_blank(Blank("Sort"), :column(0))
  mailing.map_blank(Blank("Town"), :fixed("Rye"))
  expect listed(mailing) == ["Kind: Ely 1"]
}

const spellings: List<Str> = [
  "Full",
  "FULL\u{200b}",
  "Ful",
  "a b",
  "A\u{a0} b",
  "1",
  "£1.00",
  "0",
  "-0",
  "0.0.0",
  "1e30",
  "1000000000000000000000000000000",
]

fn is_found_alike(cell: Text, value: Str) -> Bool {
  when("Kind", :equals, value).judge(Mapping(["Kind"]), [cell]) == :yes
}

test "values are counted as the rule is would count them, fewest first and then in order" (
  picks: List<u8>,
) {
  cells = picks.map(pick => spellings[Int(pick) % spellings.size])
  var expected = List<Text>()
  for count in 1..=3 {
    for at, cell in cells {
      if is_found_alike(cell, "Full") or cells[..at].any(it => is_found_alike(it, cell)) {
        continue
      }

      if cells.count(it => is_found_alike(it, cell)) == count {
        expected.push("Kind: {cell} {count}")
      }
    }
  }

  expect listed(billed(kinds, ["Kind"] + cells)) == expected
}
