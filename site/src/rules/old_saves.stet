// Brings in the saves of older pages. These are the pages that there have been, oldest first, and
// what's done for each. What's done for one is also done for those before it.
//
// 1. The first page read numbers loosely, so a letter that it marked as printed may not be the one
//    that its member gets today. The mark stays with the words that were sent. This is the only
//    page whose saves can be told apart, as they lack `is_from_later_page`.
// 2. Until the list could be updated, pages didn't save the highest row number, so it's taken from
//    the members. Nor did they save edits or removals, and `Saved` and `Member` default to none.
// 3. Until blanks could be optional, pages saved no ticks, and `Mapping` defaults to none.
// 4. Until the offer to mark outlasted a change, pages saved no stamps, which default to none too.
// 5. Until every line break in a cell was written as \n, pages kept them as they came. They're
//    respelled, and so are the digests of the letters that had them.
// 6. Until a plural with a bar in it was a slip, pages printed one. Its letters are held back now,
//    and here too the mark stays with the words that were sent.
//
// `upgraded` runs as a save is read, and `respelled`, for the fifth page, comes afterward. Any of
// these pages may also have approved a letter that's held back today, but that needs nothing here,
// since every save's approvals are checked.
import unicode
import ./cells { as_seen, has_plain_breaks, read_loosely, with_plain_breaks }
import ./conditions { Condition, Rule }
import ./digests
import ./letters { Passage, compose }
import ./mailings { Mailing }
import ./mapping { Mapping }
import ./members { Member, is_same_row }
import ./saves { Saved }
import ./templates { Blank, Piece }

// The save with its marks and its highest number brought up to date.
pub fn upgraded(saved: Saved) -> Saved {
  claim identical(result, Saved { ..with_marks_as_sent(saved), last_id: result.last_id })
  claim result.last_id >= saved.last_id
    and every member in result.members { member.id <= result.last_id }

  var upgrade = with_marks_as_sent(saved)
  upgrade.last_id = max(saved.last_id, upgrade.members.map(it => it.id).max() else 0)
  upgrade
}

// The pages whose letters could read differently from today's.
type OlderPage = first | before_bars_were_slips

// A later page's save doesn't say whether it printed bars, so it may have if it has any slip.
fn older_page_of(saved: Saved) -> OlderPage? {
  if not saved.is_from_later_page { return :first }
  if saved.passages.all(it => it.template.slips().is_empty()) { return none }
  :before_bars_were_slips
}

fn with_marks_as_sent(saved: Saved) -> Saved {
  claim identical(result, Saved { ..saved, members: result.members })
  claim result.members.size == saved.members.size and every at, member in saved.members {
    if member.stage != :printed
        or (saved.is_from_later_page and saved.letter(member.cells).is_complete()) {
      result.members[at] == member
    } else {
      is_same_row(member, result.members[at]) and result.members[at].is_approved()
    }
  }

  page = older_page_of(saved) else return saved
  var members = saved.members
  for edit member in members {
    if member.is_printed() and other_words_sent(member, saved, page) is some(sent) {
      member.set_earlier_print(digests.of_paragraphs(sent))
    }
  }

  Saved { ..saved, members }
}

// What the older page printed for this member, unless that's the letter that they get today.
fn other_words_sent(member: Member, saved: Saved, page: OlderPage) -> List<Text>? {
  today = saved.letter(member.cells)

  // A letter that had a bar is incomplete now.
  if page == :before_bars_were_slips and today.is_complete() { return none }
  sent = try printed_paragraphs(saved.passages, saved.mapping, member.cells, page)
  if today.is_complete() and today.paragraphs.filter_map(it => it.finished_text()) == sent {
    return none
  }

  sent
}

// The paragraphs that the older page printed, or none if it found the letter incomplete.
fn printed_paragraphs(
  passages: [Passage],
  mapping: Mapping,
  cells: [Text],
  page: OlderPage,
) -> List<Text>? {
  var printed = List<Text>()
  for passage in passages {
    pieces = passage.pieces_for(mapping, cells)
    if pieces.is_empty() { continue }
    is_met = match page {
      :first => was_met(passage.condition, mapping, cells)
      :before_bars_were_slips => answer(passage.condition, mapping, cells)
    }

    if not (try is_met) { continue }
    var paragraph = passage.paragraph(mapping, cells)
    for at, piece in pieces {
      :plural(blank, one, many) = as_read_then(piece) else continue
      count = try mapping.value(blank, cells)
      words = if (try read_loosely(count)).int() == 1 { one } else { many }
      paragraph.runs[at] = :words(words.replace("#", count))
    }

    printed.push(try paragraph.finished_text())
  }

  if printed.is_empty() { none } else { printed }
}

fn as_read_then(piece: Piece) -> Piece {
  :slip(text) = piece else return piece
  (name, some(words)) = text.trim_prefix(`{`).trim_suffix(`}`).cut(':') else return piece
  [one, many] = words.split('/').list() else return piece
  if words.has('|') { :plural(Blank(name), unicode.trim(one), unicode.trim(many)) } else { piece }
}

fn answer(condition: Condition, mapping: Mapping, cells: [Text]) -> Bool? {
  verdict = condition.judge(mapping, cells)
  if verdict is :unsure(_) { none } else { verdict == :yes }
}

fn was_met(condition: Condition, mapping: Mapping, cells: [Text]) -> Bool? {
  answers = condition.rules.map(rule => old_answer(rule, mapping, cells))
  decisive = condition.joiner == :any_of
  if answers.has(decisive) { return decisive }
  if answers.has(none) { none } else { answers.is_empty() or not decisive }
}

fn old_answer(rule: Rule, mapping: Mapping, cells: [Text]) -> Bool? {
  cell = try mapping.value(rule.blank, cells)
  match rule.test {
    :above => (try compare_loosely(cell, rule.value)) > 0
    :at_least => (try compare_loosely(cell, rule.value)) >= 0
    :below => (try compare_loosely(cell, rule.value)) < 0
    :at_most => (try compare_loosely(cell, rule.value)) <= 0
    :equals | :differs if compare_loosely(as_seen(cell), as_seen(rule.value)) == 0 =>
      rule.test == :equals
    else => match Condition { rules: [rule] }.judge(mapping, cells) {
      :yes => true
      :no => false
      :unsure(:not_a_number(_)) => rule.test == :differs
      :unsure(_) => none
    }
  }
}

fn compare_loosely(cell: Str, value: Str) -> Int? {
  limit = try read_loosely(value)
  (try read_loosely(cell)).compare(limit)
}

// The same mailing, with every break in a cell written as \n.
//
// This can't be done as the save is read. If reading changes a cell, the storage slot takes it that
// words were lost, and at the next save keeps a copy of the old text for good. That would leave a
// long list no room to grow. So desk.stet calls this on whatever the slot holds, and once the
// mailing has been saved again, that costs only a look at each cell.
pub fn respelled(mailing: Mailing) -> Mailing {
  if mailing.members.all(is_plain) and mailing.removed.all(is_plain) { return mailing }
  var saved = mailing.stand_in()
  saved.members = mailing.members.map(member => respelled_member(member, mailing))
  saved.removed = mailing.removed.map(member => respelled_member(member, mailing))
  Mailing.from_stand_in(saved) else panic("no id has changed")
}

fn is_plain(member: Member) -> Bool {
  member.cells.all(cell => has_plain_breaks(cell))
    and (member.table_cells is not some(said) or said.all(cell => has_plain_breaks(cell)))
}

fn respell(row: [Text]) -> List<Text> { row.map(cell => with_plain_breaks(cell)) }

fn respelled_member(was: Member, mailing: Mailing) -> Member {
  // Only the breaks differ, so a repair is kept, and so is an approval or a mark.
  claim result.id == was.id and result.stage == was.stage
  claim result.cells == respell(was.cells)
    and result.unedited_cells() == respell(was.unedited_cells())
  claim (result.earlier_print is none) == (was.earlier_print is none)

  var member = was
  member.set_cells(respell(was.cells), respell(was.unedited_cells()))
  if was.earlier_print is none { return member }

  // A digest has the breaks as they were, so it's made again if its letter can still be found.
  for row in [was.cells, was.unedited_cells()] {
    if was.earlier_print == digest_for(row, mailing) {
      member.earlier_print = digest_for(respell(row), mailing)
    }
  }

  member
}

fn digest_for(row: [Text], mailing: Mailing) -> Text {
  digests.of_letter(compose(mailing.passages, mailing.mapping, row))
}
