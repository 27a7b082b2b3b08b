// Finds the cells that may be mistyped: rare values that no rule on their column names.
import ./cells { cell_at }
import ./conditions { Value, value_of }
import ./mailings { Mailing }

const max_members = 3

// `first` is the position of the first member who has the value.
pub data Oddity { key first: Size, count: Int }

pub data OddColumn { key column: Size, oddities: List<Oddity> }

// The columns that have any odd values, in the table's order.
pub fn find(mailing: Mailing) -> List<OddColumn> {
  rules =
    mailing.passages.flat_map(passage => passage.condition.rules).filter(rule => rule.names_words())
  var found = List<OddColumn>()
  for column in 0..mailing.columns.size {
    on_column = rules.filter(rule => mailing.mapping.source(rule.blank) == :column(column))
    if on_column.is_empty() { continue }
    values = mailing.members.map(member => value_of(cell_at(member.cells, column)))
    oddities = odd_among(values, on_column.map(rule => value_of(rule.value)))
    if not oddities.is_empty() { found.push(OddColumn { column, oddities }) }
  }

  found
}

fn odd_among(values: [Value], named: [Value]) -> List<Oddity> {
  // What's listed is odd, is counted right, and leads to the first member who has it.
  claim every odd in result {
    is_tally(odd, values) and odd.count <= 3 and not named.has(values[odd.first])
  }

  // No odd value is missed.
  claim every value in values {
    named.has(value)
      or values.count(it => it == value) > 3
      or any odd in result { values[odd.first] == value }
  }

  // The fewest come first, and then the list's order decides, so none is listed twice.
  claim every at in 1..result.size {
    result[at - 1].count < result[at].count
      or (result[at - 1].count == result[at].count and result[at - 1].first < result[at].first)
  }

  var tallies = Map<Value, Oddity>()
  for at, value in values {
    invariant every done in values[..at] { tallies.has(done) }
    invariant every seen, tally in tallies {
      is_tally(tally, values[..at]) and values[tally.first] == seen
    }

    tallies.get_or_insert(value, Oddity { first: at, count: 0 }).count += 1
  }

  odd = tallies.values().filter(it => it.count <= max_members and not named.has(values[it.first]))
  odd.sorted_by(it => (it.count, it.first))
}

spec fn is_tally(tally: Oddity, values: [Value]) -> Bool {
  tally.first < values.size
    and not values[..tally.first].has(values[tally.first])
    and tally.count == values.count(it => it == values[tally.first])
}
