// Works out which row of a new table is which member, and refuses to guess.
import ./cells { cell_at }
import ./conditions { Value, value_of }
import ./members { Member }

// What someone has in the columns that were chosen. Keys are equal when those cells are all alike.
pub data Key { values: List<Value> }

pub fn key_of(cells: [Text], columns: [Size]) -> Key {
  Key { values: columns.map(column => value_of(cell_at(cells, column))) }
}

pub fn Key.is_empty(self) -> Bool { @values.all(value => value == :words("")) }

// A member is known by their cells as they now stand, and as they last came from a table.
pub data Identity { now: Key, unedited: Key }

pub fn identity_of(member: Member, columns: [Size]) -> Identity {
  Identity {
    now: key_of(member.cells, columns),
    unedited: key_of(member.unedited_cells(), columns),
  }
}

pub fn Identity.keys(self) -> List<Key> { [@now, @unedited] }

pub spec fn is_match(member: Identity, row: Key) -> Bool {
  row == member.now or row == member.unedited
}

// Rows and members are given by their positions.
pub type Clash =
  | empty_row(row: Size)
  | alike_rows(first: Size, second: Size)
  | two_members(row: Size, first: Size, second: Size)
  | two_rows(member: Size, first: Size, second: Size)

pub data Unclear { clashes: List<Clash> }

pub spec fn is_real(clash: Clash, rows: [Key], members: [Identity]) -> Bool {
  match clash {
    :empty_row(row) => row < rows.size and rows[row].is_empty()
    :alike_rows(first, second) => first < second < rows.size and rows[first] == rows[second]
    :two_members(row, first, second) => row < rows.size
      and first < second < members.size
      and is_match(members[first], rows[row])
      and is_match(members[second], rows[row])
    :two_rows(member, first, second) => member < members.size
      and first < second < rows.size
      and is_match(members[member], rows[first])
      and is_match(members[member], rows[second])
  }
}

// The member matches this row and no other, or else none at all.
pub spec fn is_row_of(member: Identity, found: Size?, rows: [Key]) -> Bool {
  (if found is some(row) { row < rows.size })
    and every row, key in rows { (found == row) == is_match(member, key) }
}

// Gives each member the position of their row, if they have one.
pub fn pair(rows: [Key], members: [Identity]) -> List<Size?> fails Unclear {
  claim succeeds == every clash: Clash { not is_real(clash, rows, members) }
  claim if succeeds {
    result.size == members.size
      and every at, member in members { is_row_of(member, result[at], rows) }
  }

  var clashes = List<Clash>(), row_with = Map<Key, Size>()
  for row, key in rows {
    invariant every seen, first in row_with { first < row and rows[first] == seen }
    invariant if clashes.is_empty() {
      every done in 0..row {
        not rows[done].is_empty() and row_with.get(rows[done]) == done
      }
    }

    if key.is_empty() {
      clashes.push(:empty_row(row))
    } else if row_with.get(key) is some(first) {
      clashes.push(:alike_rows(first, row))
    } else {
      row_with[key] = row
    }
  }

  var paired = List<Size?>(), member_of = Map<Size, Size>()
  spec are_rows_clear = clashes.is_empty()
  for at, member in members {
    invariant every clash in clashes { is_real(clash, rows, members) }
    invariant every row, first in member_of {
      first < at and row < rows.size and is_match(members[first], rows[row])
    }

    invariant paired.size == at
      and if clashes.is_empty() {
        are_rows_clear and every done in 0..at {
          is_row_of(members[done], paired[done], rows)
            and if paired[done] is some(row) { member_of.get(row) == done }
        }
      }

    (now, unedited) = (row_with.get(member.now), row_with.get(member.unedited))
    if now is some(one) and unedited is some(other) and one != other {
      clashes.push(:two_rows(at, min(one, other), max(one, other)))
    }

    found = if now is none { unedited } else { now }
    paired.push(found)
    row = found else continue
    if member_of.get(row) is some(first) {
      clashes.push(:two_members(row, first, at))
    } else {
      member_of[row] = at
    }
  }

  if not clashes.is_empty() { fail Unclear { clashes } }

  paired
}
