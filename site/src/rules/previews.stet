// What an update would do. It's found by comparing the mailing with the very one that would take
// its place, so it can't drift from what's applied.
import ./mailings { Mailing, Member }
import ./updates { Update }

// One cell of a member who stays, with its words and what a table last said there, before and
// after.
pub data Cell { member: Int, column: Size, was: Text, was_said: Text, now: Text, now_said: Text }

pub fn Cell.is_changed(self) -> Bool { @now != @was }

pub fn Cell.was_edited(self) -> Bool { @was != @was_said }

pub type Preview {
  pub readonly joiners: List<Member>,
  pub readonly leavers: List<Member>,
  pub readonly new_columns: List<Text>,
  pub readonly missing_columns: List<Text>,
  pub readonly changed: List<Cell>,
  // The edits in cells that the table has. It either says what it last did, or other words, or the
  // edit's own, which are then the table's to change.
  pub readonly kept: List<Cell>,
  pub readonly overwritten: List<Cell>,
  pub readonly adopted: List<Cell>,
  // Those who stay and lose their approval, as they stand before the update.
  pub readonly withdrawn: List<Member>,
  pub readonly changes_nothing: Bool,
}

pub fn Preview.new(before: Mailing, update: Update) -> Preview {
  after = update.after
  ids_before = Set.of(before.members.map(it => it.id))
  position_after = positions_by_id(after.members)
  var leavers = List<Member>(), withdrawn = List<Member>(), changed = List<Cell>()
  var edits = List<Cell>()
  for at, was in before.members {
    if position_after.get(was.id) is some(position) {
      now = after.members[position]
      if was.is_approved() and not now.is_approved() { withdrawn.push(was) }
      cells = cells_of(was, now, before.columns.size)
      changed += cells.filter(it => it.is_changed())
      if update.paired[at] is not none {
        edits += cells.filter(it => it.was_edited() and update.is_in_table[it.column])
      }
    } else {
      leavers.push(was)
    }
  }

  var missing_columns = List<Text>()
  for at, name in before.columns {
    if not update.is_in_table[at] { missing_columns.push(name) }
  }

  Preview {
    joiners: after.members.filter(it => not ids_before.has(it.id)),
    leavers,
    new_columns: after.columns[before.columns.size..],
    missing_columns,
    changed,
    kept: edits.filter(it => it.now != it.now_said),
    overwritten: edits.filter(it => it.is_changed()),
    adopted: edits.filter(it => not it.is_changed() and it.now == it.now_said),
    withdrawn,
    changes_nothing: after.members == before.members and after.columns == before.columns,
  }
}

fn positions_by_id(members: [Member]) -> Map<Int, Size> {
  var positions = Map<Int, Size>()
  for at, member in members { positions[member.id] = at }

  positions
}

fn cells_of(was: Member, now: Member, width: Size) -> List<Cell> {
  (was_said, now_said) = (was.unedited_cells(), now.unedited_cells())
  List.filled_by(width, column => Cell {
    member: was.id,
    column,
    was: was.cells.get(column) else "",
    was_said: was_said.get(column) else "",
    now: now.cells.get(column) else "",
    now_said: now_said.get(column) else "",
  })
}
