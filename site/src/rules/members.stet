// One member of a mailing: their cells, their name, their approval and their last printed letter.
import unicode
import ./cells { cell_at, has_ink }
import ./digests
import ./letters { Letter }

// A printed letter is an approved one that reads the same as the one last marked for its member.
pub type Stage = unapproved | approved | printed

// A member's id is their row's number: in the table that was pasted, or given when they joined.
//
// Their last printed letter is kept in one of two shapes. While it's still their approved letter,
// the stage says so, and otherwise `earlier_print` has its digest. Saves already hold both shapes,
// and a digest for everyone would be slow to make and take room. Only the methods below go from one
// shape to the other.
pub data Member {
  key id: Int,
  cells: List<Text>,
  stage: Stage = :unapproved,
  earlier_print: Text? = none,
  // The cells as they last came from a table. It's none unless one has been edited, to save room.
  table_cells: List<Text>? = none,
}

pub fn Member.unedited_cells(self) -> [Text] { @table_cells else @cells }

pub fn Member.set_cells(edit self, cells: [Text], unedited: [Text]) {
  @table_cells = if cells == unedited { none } else { unedited }
  @cells = cells
}

pub fn Member.is_approved(self) -> Bool { @stage != :unapproved }

pub fn Member.is_printed(self) -> Bool { @stage == :printed }

pub fn Member.approve(edit self, letter: Letter) {
  claim @is_approved() and is_same_row(old self, self)
  claim @is_printed() or @earlier_print != digests.of_letter(letter)

  if @is_repeat(letter) { @count_as_printed() } else { @stage = :approved }
}

// The letter is the one that was approved, as it read before the change.
pub fn Member.withdraw(edit self, letter: Letter) {
  if @is_printed() { @earlier_print = digests.of_letter(letter) }
  @stage = :unapproved
}

// For a saved letter that isn't fit to print. It can't be what was sent, so it gets no digest.
pub fn Member.void_approval(edit self) { @stage = :unapproved }

// Records the letter that was sent, which may no longer be the one that they get today.
pub fn Member.mark_printed(edit self, sent: Letter, today: Letter) {
  claim is_same_row(old self, self) and @is_approved() == (old self).is_approved()
  claim @stage != :approved or @earlier_print != digests.of_letter(today)
  claim if @is_printed() {
    digests.of_letter(today) == digests.of_letter(sent)
  } else {
    @earlier_print == digests.of_letter(sent)
  }

  // Most letters haven't changed, and need no digest.
  if @is_approved() and today == sent { return @count_as_printed() }
  @set_earlier_print(digests.of_letter(sent))
  @notice_repeat(today)
}

// Replaces the record of what was last printed, whichever shape it had. Approval stays as it is.
pub fn Member.set_earlier_print(edit self, digest: Text?) {
  if @is_printed() { @stage = :approved }
  @earlier_print = digest
}

// An approved letter that reads as the earlier print did counts as printed.
pub fn Member.notice_repeat(edit self, letter: Letter) {
  if @stage == :approved and @is_repeat(letter) { @count_as_printed() }
}

fn Member.is_repeat(self, letter: Letter) -> Bool {
  @earlier_print is some(digest) and digest == digests.of_letter(letter)
}

fn Member.count_as_printed(edit self) {
  @stage = :printed
  @earlier_print = none
}

pub spec fn is_same_row(before: Member, after: Member) -> Bool {
  after.id == before.id and after.cells == before.cells and after.table_cells == before.table_cells
}

// A member's cells, and what they'd be without the edits that were made here.
pub data Listing { cells: List<Text>, unedited: List<Text> }

// A member is called by the first two columns with "name" in their heading, or else by the first.
pub fn name_columns(columns: [Text]) -> List<Size> {
  var found = List<Size>()
  for at, column in columns {
    if found.size < 2 and unicode.lower(column).contains("name") { found.push(at) }
  }

  if found.is_empty() { [0] } else { found }
}

pub fn name_in(cells: [Text], naming: [Size]) -> Text? {
  parts = naming.map(at => "{cell_at(cells, at)}").filter(cell => has_ink(cell))
  if parts.is_empty() { none } else { parts.join(" ") }
}

pub fn name_of(member: Member, naming: [Size]) -> Text {
  name_in(member.cells, naming) else "Row {member.id}"
}
