// The blanks that a letter uses, and those that it could.
import ./mailings { Mailing }
import ./templates { Blank }

// In the order that they come up, whether in a passage's words or in its condition.
pub fn in_use(mailing: Mailing) -> List<Blank> {
  without_repeats(
    mailing.passages.flat_map(
      it => it.condition.rules.map(rule => rule.blank) + it.template.blanks()
    )
  )
}

pub fn on_offer(mailing: Mailing) -> List<Blank> {
  without_repeats(mailing.columns.map(name => Blank(name)) + in_use(mailing))
}

fn without_repeats(blanks: [Blank]) -> List<Blank> {
  var keys = Set<Text>(), found = List<Blank>()
  for blank in blanks {
    if keys.add(blank.key) { found.push(blank) }
  }

  found
}

pub fn unmapped(mailing: Mailing) -> List<Blank> {
  in_use(mailing).filter(blank => mailing.mapping.source(blank) is none)
}
