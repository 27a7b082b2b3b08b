// An older page kept the line breaks in a cell as they were written.
import ./cells { has_plain_breaks, with_plain_breaks }
import ./digests
import ./letters { compose }
import ./mailings { Mailing }
import ./members { Member }

// The same mailing, with every break in a cell written as \n.
pub fn respelled(mailing: Mailing) -> Mailing {
  if mailing.members.all(is_plain) and mailing.removed.all(is_plain) { return mailing }
  var saved = mailing.stand_in()
  saved.members = mailing.members.map(member => respelled_member(member, mailing))
  saved.removed = mailing.removed.map(member => respelled_member(member, mailing))
  Mailing.from_stand_in(saved) else panic("no id has changed")
}

fn is_plain(member: Member) -> Bool {
  member.cells.all(cell => has_plain_breaks(cell))
    and (member.table_cells is not some(said) or said.all(cell => has_plain_breaks(cell)))
}

fn respell(row: [Text]) -> List<Text> { row.map(cell => with_plain_breaks(cell)) }

fn respelled_member(was: Member, mailing: Mailing) -> Member {
  // Only the breaks differ, so a repair is kept, and so is an approval or a mark.
  claim result.id == was.id and result.stage == was.stage
  claim result.cells == respell(was.cells)
    and result.unedited_cells() == respell(was.unedited_cells())
  claim (result.earlier_print is none) == (was.earlier_print is none)

  var member = was
  member.set_cells(respell(was.cells), respell(was.unedited_cells()))
  if was.earlier_print is none { return member }

  // A digest has the breaks as they were, so it's made again if its letter can still be found.
  for row in [was.cells, was.unedited_cells()] {
    if was.earlier_print == digest_for(row, mailing) {
      member.earlier_print = digest_for(respell(row), mailing)
    }
  }

  member
}

fn digest_for(row: [Text], mailing: Mailing) -> Text {
  digests.of_letter(compose(mailing.passages, mailing.mapping, row))
}
