// Brings the list up to date from a new table, without starting over.
import unicode
import ./cells { cell_at }
import ./mailings { Mailing }
import ./matching { Clash, Key, Unclear, identity_of, is_match, is_real, is_row_of, key_of }
import ./members { Listing, Member, name_columns, name_in }
import ./promises { grants_nothing, is_relisted, last_printed }
import ./rosters { Roster }

pub data Choices {
  // The names of the columns to match on, as the list spells them.
  columns: List<Text>,
  keeps_absent: Bool = false,
  // The positions of the table's rows that are to join, though they match someone who was removed.
  brought_back: List<Size> = [],
}

// An update that has been worked out, and not yet applied. Rows are given by their positions.
pub type Update {
  pub readonly after: Mailing,
  // Whether the table has each of the updated list's columns.
  pub readonly is_in_table: List<Bool>,
  // The row of each member who was on the list.
  pub readonly paired: List<Size?>,
  // The rows that match nobody on the list, but someone who was removed by hand.
  pub readonly returners: List<Size>,
}

fn position_of(column: Str, columns: [Text]) -> Size? {
  key = unicode.name_key(column)
  columns.find_where(name => unicode.name_key(name) == key)
}

pub fn shared_columns(mailing: Mailing, roster: Roster) -> List<Text> {
  mailing.columns.filter(name => position_of(name, roster.columns) is not none)
}

// Only a part of the last choice could take one member for another, so it's all of it or nothing.
pub fn remembered_columns(mailing: Mailing, roster: Roster) -> List<Text> {
  shared = shared_columns(mailing, roster)
  if mailing.matched_on.all(name => shared.has(name)) { mailing.matched_on } else { [] }
}

// A sentence for each clash, which names its rows.
pub fn reasons(unclear: Unclear, mailing: Mailing, roster: Roster) -> List<Text> {
  (table_naming, list_naming) = (name_columns(roster.columns), name_columns(mailing.columns))
  rows = List.filled_by(roster.rows.size, at => called(at + 1, roster.rows[at], table_naming))
  members = mailing.members.map(member => called(member.id, member.cells, list_naming))
  unclear.clashes.map(clash => match clash {
    :empty_row(row) => "The table’s row {rows[row]} has nothing in the chosen columns."
    :alike_rows(first, second) =>
      "The table’s rows {rows[first]} and {rows[second]} are alike in the chosen columns."
    :two_members(row, first, second) => "The table’s row {rows[row]} matches two members: "
      + "rows {members[first]} and {members[second]} of the list."
    :two_rows(member, first, second) => "The member in row {members[member]} matches two of "
      + "the table’s rows: {rows[first]} and {rows[second]}."
  })
}

fn called(number: Int, cells: [Text], naming: [Size]) -> Text {
  if name_in(cells, naming) is some(name) { "{number} ({name})" } else { "{number}" }
}

// A table whose cells have been put under the list's columns, and then its new ones.
data Aligned {
  new_columns: List<Text>,
  is_in_table: List<Bool>,
  rows: List<List<Text>>,
  chosen: List<Size>,
}

fn align(roster: Roster, columns: [Text], chosen_names: [Text]) -> Aligned {
  new_columns = roster.columns.filter(name => position_of(name, columns) is none)
  sources = (columns + new_columns).map(name => position_of(name, roster.columns))
  rows = roster.rows.map(row => sources.map(source => source.map(at => row[at]) else ""))
  var chosen = List<Size>()
  for at, name in columns {
    if sources[at] is not none and chosen_names.has(name) { chosen.push(at) }
  }

  Aligned { new_columns, is_in_table: sources.map(source => source is not none), rows, chosen }
}

pub fn Update.new(before: Mailing, roster: Roster, choices: Choices) -> Update fails Unclear {
  spec aligned = align(roster, before.columns, choices.columns)
  spec rows = aligned.rows.map(row => key_of(row, aligned.chosen))
  spec members = before.members.map(member => identity_of(member, aligned.chosen))
  claim succeeds == every clash: Clash { not is_real(clash, rows, members) }
  claim if succeeds {
    grants_nothing(before, result.after) and keeps_letter(before, result.after)
  }

  claim if succeeds {
    keeps_each_their_own(before, result.after, aligned, result.paired, choices.keeps_absent)
      and every at, member in members { is_row_of(member, result.paired[at], rows) }
  }

  claim if succeeds {
    strays =
      sort_strangers(rows, result.paired, before.removed, aligned.chosen, choices.brought_back)
    admits_just(before, result.after, aligned, strays.joiners)
  }

  // Whichever rows it takes for whom, it withdraws just the letters that change, and it never
  // forgets what was printed for someone who stays.
  claim if succeeds {
    every was in before.members {
      every now in result.after.members {
        if now.id == was.id {
          now.is_approved()
              == (was.is_approved() and result.after.letter(now) == before.letter(was))
            and last_printed(result.after, now) == last_printed(before, was)
        }
      }
    }
  }

  table = align(roster, before.columns, choices.columns)
  keys = table.rows.map(row => key_of(row, table.chosen))
  paired = matching.pair(keys, before.members.map(member => identity_of(member, table.chosen)))
  strangers = sort_strangers(keys, paired, before.removed, table.chosen, choices.brought_back)
  var after = carried_out(before, table, paired, choices.keeps_absent, strangers.joiners)
  after.remember(table.chosen.map(at => before.columns[at]), strangers.still_removed)
  Update { after, is_in_table: table.is_in_table, paired, returners: strangers.returners }
}

spec fn keeps_letter(before: Mailing, after: Mailing) -> Bool {
  after.passages == before.passages
    and after.proofread == before.proofread
    and after.mapping.keeps(before.mapping)
}

// A member who stays has only their own cells and their own row's, and their own approval and mark.
// The number of one who leaves goes to nobody.
spec fn keeps_each_their_own(
  before: Mailing,
  after: Mailing,
  table: Aligned,
  paired: [Size?],
  keeps_absent: Bool,
) -> Bool {
  paired.size == before.members.size and every at, was in before.members {
    if paired[at] is not none or keeps_absent {
      any now in after.members {
        is_relisted(before, was, after, now, merged(was, table, paired[at]))
      }
    } else {
      every now in after.members { now.id != was.id }
    }
  }
}

// These rows end the list, unapproved, unprinted and newly numbered, and nobody else is new.
spec fn admits_just(before: Mailing, after: Mailing, table: Aligned, joiners: [Size]) -> Bool {
  first = after.members.size - joiners.size
  first >= 0
    and (every now in after.members[..first] { before.members.any(was => was.id == now.id) })
    and every at, row in joiners {
      after.members[first + at] == Member { id: before.last_id + 1 + at, cells: table.rows[row] }
    }
}

fn carried_out(
  before: Mailing,
  table: Aligned,
  paired: [Size?],
  keeps_absent: Bool,
  joiners: [Size],
) -> Mailing {
  require paired.size == before.members.size
  claim grants_nothing(before, result) and keeps_letter(before, result)
  claim result.columns == before.columns + table.new_columns
  claim keeps_each_their_own(before, result, table, paired, keeps_absent)
  claim admits_just(before, result, table, joiners)

  listings = List.filled_by(paired.size, at => merged(before.members[at], table, paired[at]))
  var leavers = Set<Int>()
  for at, member in before.members {
    invariant every other, was in before.members {
      leavers.has(was.id) == (other < at and paired[other] is none and not keeps_absent)
    }

    if paired[at] is none and not keeps_absent { leavers.add(member.id) }
  }

  var after = before
  after.relist(table.new_columns, listings)
  spec relisted = after.members
  after.dismiss(leavers)
  after.admit(joiners.map(row => table.rows[row]))
  prove every at, was in before.members {
    is_relisted(before, was, after, relisted[at], listings[at])
      and after.members.has(relisted[at]) == not leavers.has(was.id)
  }

  after
}

// The table's words go in wherever it says something new. Elsewhere the cell stays, edited or not.
fn merged(member: Member, table: Aligned, row: Size?) -> Listing {
  claim result.cells.size == table.is_in_table.size and result.unedited.size == result.cells.size
  claim every column, is_in_table in table.is_in_table {
    mine = cell_at(member.cells, column)
    last_said = cell_at(member.unedited_cells(), column)
    if is_in_table and row is some(at) {
      said = table.rows[at][column]
      result.unedited[column] == said
        and result.cells[column] == if said == last_said { mine } else { said }
    } else {
      result.cells[column] == mine and result.unedited[column] == last_said
    }
  }

  (width, last_said) = (table.is_in_table.size, member.unedited_cells())
  unedited: List<Text> = List.filled_by(width, column => {
    if table.is_in_table[column] and row is some(at) {
      table.rows[at][column]
    } else {
      cell_at(last_said, column)
    }
  })

  cells: List<Text> = List.filled_by(width, column => {
    if unedited[column] == cell_at(last_said, column) {
      cell_at(member.cells, column)
    } else {
      unedited[column]
    }
  })

  Listing { cells, unedited }
}

// What becomes of the rows that match nobody on the list.
data Strangers { joiners: List<Size>, returners: List<Size>, still_removed: List<Member> }

fn sort_strangers(
  keys: [Key],
  paired: [Size?],
  removed: [Member],
  chosen: [Size],
  brought_back: [Size],
) -> Strangers {
  claim every row, key in keys {
    is_removed = any member in removed { is_match(identity_of(member, chosen), key) }
    result.returners.has(row) == (not paired.has(row) and is_removed)
      and result.joiners.has(row)
        == (not paired.has(row) and (not is_removed or brought_back.has(row)))
  }

  claim every at in 1..result.joiners.size { result.joiners[at - 1] < result.joiners[at] }

  taken = Set.of(paired)
  removed_keys = Set.of(removed.flat_map(member => identity_of(member, chosen).keys()))
  var joiners = List<Size>(), returners = List<Size>()
  for row, key in keys {
    if taken.has(row) { continue }
    if removed_keys.has(key) { returners.push(row) }
    if not removed_keys.has(key) or brought_back.has(row) { joiners.push(row) }
  }

  // Someone who is brought back no longer counts as removed, unless they're keeping another row
  // out.
  back = Set.of(returners.filter(row => brought_back.has(row)).map(row => keys[row]))
  out = Set.of(returners.filter(row => not brought_back.has(row)).map(row => keys[row]))
  still_removed = removed.filter(member => {
    theirs = identity_of(member, chosen).keys()
    theirs.any(key => out.has(key)) or not theirs.any(key => back.has(key))
  })

  Strangers { joiners, returners, still_removed }
}
