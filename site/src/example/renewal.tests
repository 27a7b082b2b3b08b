import ../rules/oddities
import ../rules/samples

test "a few samples approve the whole example, but for the rows that were spoiled on purpose" {
  var example = mailing()
  picked = samples.pick(example.members.map(member => example.letter(member)))
  expect picked.size == 4
  for at in picked { example.approve(at) }
  expect example.members.count(member => example.letter(member).contains(9)) == 2
  expect has_planted_typo(example)

  held = example.members.filter(member => not member.is_approved()).map(member => member.id)
  expect held == [41, 133, 251, 362, 529, 577]
}

test "the example has no odd values" { expect oddities.find(mailing()).is_empty() }
