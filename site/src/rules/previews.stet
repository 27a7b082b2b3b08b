// What an update would do. It's found by comparing the mailing with the very one that would take
// its place, so it can't drift from what's applied.
import ../rules/members { Member }
import ./cells { cell_at }
import ./mailings { Mailing }
import ./updates { Update }

// One cell of a member who stays, with its words and what a table last said there, before and
// after.
pub data Cell { member: Int, column: Size, was: Text, was_said: Text, now: Text, now_said: Text }

pub fn Cell.is_changed(self) -> Bool { @now != @was }

pub fn Cell.was_edited(self) -> Bool { @was != @was_said }

pub type Preview {
  pub readonly joiners: List<Member>,
  pub readonly leavers: List<Member>,
  pub readonly new_columns: List<Text>,
  pub readonly missing_columns: List<Text>,
  pub readonly changed: List<Cell>,
  // The edits in cells that the table has. It either says what it last did, or other words, or the
  // edit's own, which are then the table's to change.
  pub readonly kept: List<Cell>,
  pub readonly overwritten: List<Cell>,
  pub readonly adopted: List<Cell>,
  // Those who stay and lose their approval, as they stand before the update.
  pub readonly withdrawn: List<Member>,
  pub readonly changes_nothing: Bool,
}

pub fn Preview.new(before: Mailing, update: Update) -> Preview {
  spec stayers = update.after.members
  claim result.joiners == stayers.filter(now => not before.members.any(was => was.id == now.id))
  claim result.leavers == before.members.filter(was => not stayers.any(now => now.id == was.id))
  claim result.withdrawn == before.members.filter(
    was => was.is_approved() and stayers.any(now => now.id == was.id and not now.is_approved())
  )

  // Every cell that changes is shown, with its old words and its new, and no other is.
  claim every was in before.members {
    every now in stayers {
      every column in 0..before.columns.size {
        if now.id == was.id and cell_at(now.cells, column) != cell_at(was.cells, column) {
          result.changed.has(cell_of(was, now, column))
        }
      }
    }
  }

  claim every cell in result.changed {
    cell.now != cell.was and any was in before.members {
      any now in stayers { now.id == was.id and cell == cell_of(was, now, cell.column) }
    }
  }

  claim result.changes_nothing
    == (stayers == before.members and update.after.columns == before.columns)

  after = update.after
  ids_before = Set.of(before.members.map(it => it.id))
  position_after = positions_by_id(after.members)
  var leavers = List<Member>(), withdrawn = List<Member>(), changed = List<Cell>()
  var edits = List<Cell>()
  for at, was in before.members {
    if position_after.get(was.id) is some(position) {
      now = after.members[position]
      if was.is_approved() and not now.is_approved() { withdrawn.push(was) }
      cells = List.filled_by(before.columns.size, column => cell_of(was, now, column))
      changed += cells.filter(it => it.is_changed())
      if update.paired[at] is not none {
        edits += cells.filter(it => it.was_edited() and update.is_in_table[it.column])
      }
    } else {
      leavers.push(was)
    }
  }

  var missing_columns = List<Text>()
  for at, name in before.columns {
    if not update.is_in_table[at] { missing_columns.push(name) }
  }

  Preview {
    joiners: after.members.filter(it => not ids_before.has(it.id)),
    leavers,
    new_columns: after.columns[before.columns.size..],
    missing_columns,
    changed,
    kept: edits.filter(it => it.now != it.now_said),
    overwritten: edits.filter(it => it.is_changed()),
    adopted: edits.filter(it => not it.is_changed() and it.now == it.now_said),
    withdrawn,
    changes_nothing: after.members == before.members and after.columns == before.columns,
  }
}

fn positions_by_id(members: [Member]) -> Map<Int, Size> {
  claim every id, at in result { at < members.size and members[at].id == id }
  claim every member in members { result.has(member.id) }

  var positions = Map<Int, Size>()
  for at, member in members { positions[member.id] = at }

  positions
}

fn cell_of(was: Member, now: Member, column: Size) -> Cell {
  Cell {
    member: was.id,
    column,
    was: cell_at(was.cells, column),
    was_said: cell_at(was.unedited_cells(), column),
    now: cell_at(now.cells, column),
    now_said: cell_at(now.unedited_cells(), column),
  }
}
