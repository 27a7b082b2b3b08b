// Brings the list up to date from a new table, without starting over.
import unicode
import ./mailings { Listing, Mailing, Member, grants_nothing, is_relisted }
import ./matching { Key, Unclear, identity_of, key_of }
import ./reviews { name_columns, name_in }
import ./rosters { Roster }

pub data Choices {
  // The names of the columns to match on, as the list spells them.
  columns: List<Text>,
  keeps_absent: Bool = false,
  // The positions of the table's rows that are to join, though they match someone who was removed.
  brought_back: List<Size> = [],
}

// An update that has been worked out, and not yet applied. Rows are given by their positions.
pub type Update {
  pub readonly after: Mailing,
  // Whether the table has each of the updated list's columns.
  pub readonly is_in_table: List<Bool>,
  // The row of each member who was on the list.
  pub readonly paired: List<Size?>,
  // The rows that match nobody on the list, but someone who was removed by hand.
  pub readonly returners: List<Size>,
}

fn position_of(column: Str, columns: [Text]) -> Size? {
  key = unicode.name_key(column)
  columns.find_where(name => unicode.name_key(name) == key)
}

pub fn shared_columns(mailing: Mailing, roster: Roster) -> List<Text> {
  mailing.columns.filter(name => position_of(name, roster.columns) is not none)
}

// Only a part of the last choice could take one member for another, so it's all of it or nothing.
pub fn remembered_columns(mailing: Mailing, roster: Roster) -> List<Text> {
  shared = shared_columns(mailing, roster)
  if mailing.matched_on.all(name => shared.has(name)) { mailing.matched_on } else { [] }
}

// A sentence for each clash, which names its rows.
pub fn reasons(unclear: Unclear, mailing: Mailing, roster: Roster) -> List<Text> {
  (table_naming, list_naming) = (name_columns(roster.columns), name_columns(mailing.columns))
  rows = List.filled_by(roster.rows.size, at => called(at + 1, roster.rows[at], table_naming))
  members = mailing.members.map(member => called(member.id, member.cells, list_naming))
  unclear.clashes.map(clash => match clash {
    :empty_row(row) => "The table’s row {rows[row]} has nothing in the chosen columns."
    :alike_rows(first, second) =>
      "The table’s rows {rows[first]} and {rows[second]} are alike in the chosen columns."
    :two_members(row, first, second) => "The table’s row {rows[row]} matches two members: "
      + "rows {members[first]} and {members[second]} of the list."
    :two_rows(member, first, second) => "The member in row {members[member]} matches two of "
      + "the table’s rows: {rows[first]} and {rows[second]}."
  })
}

fn called(number: Int, cells: [Text], naming: [Size]) -> Text {
  if name_in(cells, naming) is some(name) { "{number} ({name})" } else { "{number}" }
}

// A table whose cells have been put under the list's columns, and then its new ones.
data Aligned {
  new_columns: List<Text>,
  is_in_table: List<Bool>,
  rows: List<List<Text>>,
  chosen: List<Size>,
}

fn align(roster: Roster, columns: [Text], chosen_names: [Text]) -> Aligned {
  new_columns = roster.columns.filter(name => position_of(name, columns) is none)
  sources = (columns + new_columns).map(name => position_of(name, roster.columns))
  rows = roster.rows.map(row => sources.map(source => source.map(at => row[at]) else ""))
  var chosen = List<Size>()
  for at, name in columns {
    if sources[at] is not none and chosen_names.has(name) { chosen.push(at) }
  }

  Aligned { new_columns, is_in_table: sources.map(source => source is not none), rows, chosen }
}

pub fn Update.new(before: Mailing, roster: Roster, choices: Choices) -> Update fails Unclear {
  table = align(roster, before.columns, choices.columns)
  keys = table.rows.map(row => key_of(row, table.chosen))
  paired = matching.pair(keys, before.members.map(member => identity_of(member, table.chosen)))
  strangers = sort_strangers(keys, paired, before.removed, table.chosen, choices.brought_back)

  var listings = List<Listing>(), leavers = Set<Int>()
  for at, member in before.members {
    listings.push(merged(member, table, paired[at]))
    if paired[at] is none and not choices.keeps_absent { leavers.add(member.id) }
  }

  var after = before
  after.relist(table.new_columns, listings)
  after.dismiss(leavers)
  after.admit(strangers.joiners.map(row => table.rows[row]))
  after.remember(table.chosen.map(at => before.columns[at]), strangers.still_removed)
  Update { after, is_in_table: table.is_in_table, paired, returners: strangers.returners }
}

// The table's words go in wherever it says something new. Elsewhere the cell stays, edited or not.
fn merged(member: Member, table: Aligned, row: Size?) -> Listing {
  width = table.is_in_table.size
  var cells = filled_out(member.cells, width), unedited = filled_out(member.unedited_cells(), width)
  if row is some(at) {
    for column, said in table.rows[at] {
      if table.is_in_table[column] and said != unedited[column] {
        cells[column] = said
        unedited[column] = said
      }
    }
  }

  Listing { cells, unedited }
}

fn filled_out(cells: [Text], width: Size) -> List<Text> {
  List.filled_by(width, at => "{cells.get(at) else ""}")
}

// What becomes of the rows that match nobody on the list.
data Strangers { joiners: List<Size>, returners: List<Size>, still_removed: List<Member> }

fn sort_strangers(
  keys: [Key],
  paired: [Size?],
  removed: [Member],
  chosen: [Size],
  brought_back: [Size],
) -> Strangers {
  taken = Set.of(paired)
  removed_keys = Set.of(removed.flat_map(member => identity_of(member, chosen).keys()))
  var joiners = List<Size>(), returners = List<Size>()
  for row, key in keys {
    if taken.has(row) { continue }
    if removed_keys.has(key) { returners.push(row) }
    if not removed_keys.has(key) or brought_back.has(row) { joiners.push(row) }
  }

  // Someone who is brought back no longer counts as removed, unless they're keeping another row
  // out.
  back = Set.of(returners.filter(row => brought_back.has(row)).map(row => keys[row]))
  out = Set.of(returners.filter(row => not brought_back.has(row)).map(row => keys[row]))
  still_removed = removed.filter(member => {
    theirs = identity_of(member, chosen).keys()
    theirs.any(key => out.has(key)) or not theirs.any(key => back.has(key))
  })

  Strangers { joiners, returners, still_removed }
}
