// The mailing that the page opens with.
import ../rules/conditions { Condition, Rule, Test }
import ../rules/letters { Passage }
import ../rules/mailings { Mailing }
import ../rules/templates { Blank, Template }
import ./members

const everyone = Condition {}

// The typo in "Fifty years" is there on purpose, for a visitor to find.
const drafts: List<(Text, Condition, Text)> = [
  ("Address", everyone, "\{First name | Mr or Ms} \{Last name}\n\{Street}\n\{Town}"),
  ("Greeting", everyone, `Dear {First name | member},`),
  (
    "Renewal",
    when("Membership", :differs, "Life"),
    `The river is rising, the blades are painted, and it’s time to renew. Your {Membership} `
      + `membership is {Fee} for the coming season, due by {Deadline}.`,
  ),
  (
    "Life members",
    when("Membership", :equals, "Life"),
    "As a life member you have nothing to pay. Your new card is enclosed, with our thanks.",
  ),
  (
    "Juniors",
    when("Membership", :equals, "Junior"),
    "Please ask a parent or guardian to sign the enclosed consent form before your first outing.",
  ),
  (
    "Boat racks",
    when("Boats", :above, "0"),
    `We’ve kept {Boats: a rack for your boat / racks for your # boats}. Please check that `
      + `{Boats: it is / they are} insured and clearly named.`,
  ),
  (
    "Arrears",
    when("Owed", :above, "0"),
    `Our books show {Owed} still owing from last season. If that looks wrong, do tell us.`,
  ),
  (
    "Volunteers",
    when("Helps with", :filled, ""),
    `Thank you for all your hours on the {Helps with} rota. We noticed.`,
  ),
  (
    "Fifty years",
    when("Years", :at_least, "50"),
    `This spring marks your {Years} years with us. The club would not be the sane without you.`,
  ),
  (
    "Sign-off",
    everyone,
    "See you on the water,\n\nMargaret Ashby\nSecretary, Otterley Rowing Club",
  ),
]

fn when(blank: Str, test: Test, value: Str) -> Condition {
  Condition { rules: [Rule { blank: Blank(blank), test, value }] }
}

pub fn mailing() -> Mailing {
  var example = Mailing(List.filled_by(drafts.size, at => {
    (title, condition, source) = drafts[at]
    Passage { id: at + 1, title, condition, template: Template(source) }
  }))

  roster = members.roster()
  example.replace_table(roster.columns, roster.rows)
  example.map_blank(Blank("Deadline"), :fixed("31 March"))
  example
}

pub fn has_planted_typo(any_mailing: Mailing) -> Bool {
  any_mailing.passages.any(passage => passage.template.source.contains("be the sane without you"))
}
