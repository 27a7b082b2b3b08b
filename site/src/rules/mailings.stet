// A mailing is the members, the letter and what has been approved. Only this file can change one,
// so its claims hold whatever the page does.
import ./conditions { Condition }
import ./digests
import ./ids { are_distinct, has_repeat }
import ./letters { Letter, Passage, Wording, compose, is_fit }
import ./mapping { Mapping, Source }
import ./members { Listing, Member, is_same_row }
import ./old_saves
import ./promises {
  grants_nothing, is_careful, is_relisted, keeps_print_marks, keeps_table, last_printed,
  spares_unchanged, unreads_just,
}
import ./recipients { Intake, Recipient, recipient_in }
import ./saves { Saved, is_loaded_from }
import ./templates { Blank, Template }

pub type Mailing {
  pub readonly columns: List<Text> = [],
  pub readonly members: List<Member> = [],
  pub readonly passages: List<Passage> = [],
  pub readonly mapping: Mapping = Mapping([]),
  pub readonly proofread: List<Wording> = [],
  // Those who were removed by hand, as they then stood.
  pub readonly removed: List<Member> = [],
  // The highest number that anyone has had since the table was pasted, even if they've gone.
  pub readonly last_id: Int = 0,
  // The names of the columns that the latest update matched rows to members by.
  pub readonly matched_on: List<Text> = [],
  pub readonly intakes: List<Intake> = [],
}
  // An approved letter has no gaps, and no wording that hasn't been proofread.
  claim every member in @members {
    not member.is_approved() or is_fit(compose(@passages, @mapping, member.cells), @proofread)
  }
  // No letter on the pile reads as the one last marked for its member did.
  claim every member in @members {
    member.stage != :approved
      or member.earlier_print != digests.of_letter(compose(@passages, @mapping, member.cells))
  }
  // A wording names its passage by id, so if two passages shared one, reading either would vouch
  // for both. The page finds a member by id too.
  claim are_distinct(@passages.map(passage => passage.id))
  claim are_distinct(@members.map(member => member.id))
  claim every member in @members { member.id <= @last_id }
  // These hold for any method that's added later, too. Only approving gives approval, and only
  // marking or a new table changes what was last printed. Those who are admitted have no past.
  claim every method except [approve] { grants_nothing(old self, self) }
  claim every method except [mark_printed, put_back, replace_table, admit] {
    keeps_print_marks(old self, self)
  }

pub Mailing is StandIn {
  fn stand_in(self) -> Saved { Saved(self) }

  // A save may have been edited by hand, so its ids and approvals are checked.
  fn from_stand_in(take saved: Saved) -> Mailing? {
    claim (result is not none)
      == (are_distinct(saved.passages.map(it => it.id))
        and are_distinct(saved.members.map(it => it.id)))
    claim if result is some(loaded) { is_loaded_from(old_saves.upgraded(saved), loaded) }

    if has_repeat(saved.passages.map(it => it.id)) or has_repeat(saved.members.map(it => it.id)) {
      return none
    }

    var checked = old_saves.upgraded(saved)
    checked.check_approvals()
    Mailing {
      columns: checked.columns,
      members: checked.members,
      passages: checked.passages,
      mapping: checked.mapping,
      proofread: checked.proofread,
      removed: checked.removed,
      last_id: checked.last_id,
      matched_on: checked.matched_on,
      intakes: checked.intakes,
    }
  }
}

pub fn Mailing.new(passages: [Passage] = []) -> Mailing {
  require not has_repeat(passages.map(passage => passage.id))

  Mailing { passages }
}

pub fn Mailing.letter(self, member: Member) -> Letter { compose(@passages, @mapping, member.cells) }

pub fn Mailing.passage(self, id: Int) -> read Passage? { @passages.first_where(it => it.id == id) }

// Takes one member's letter as read, and approves every complete letter that has nothing unread.
pub fn Mailing.approve(edit self, at: Size) {
  require at < @members.size
  spec sample = (old self).letter(old @members[at])
  claim every wording: Wording {
    @proofread.has(wording)
      == ((old @proofread).has(wording) or (sample.is_complete() and sample.shows(wording)))
  }

  claim if sample.is_complete() {
    every member in @members { member.is_approved() == is_fit(@letter(member), @proofread) }
  } else {
    identical(self, old self)
  }

  // It changes nothing else, and never puts a printed letter back on the pile.
  claim identical(self, Mailing { ..old self, members: @members, proofread: @proofread })
  claim @members.size == old @members.size and every place, member in old @members {
    @members[place] == member
      or (member.stage == :unapproved
        and @members[place].is_approved()
        and is_same_row(member, @members[place]))
  }

  letter = @letter(@members[at])
  if not letter.is_complete() { return }
  for done, paragraph in letter.paragraphs {
    invariant every wording: Wording {
      @proofread.has(wording)
        == ((old @proofread).has(wording)
          or letter.paragraphs[..done].any(it => it.wording == wording))
    }

    if not @proofread.has(paragraph.wording) { @proofread.push(paragraph.wording) }
  }

  for edit member in @members {
    if member.is_approved() { continue }
    theirs = compose(@passages, @mapping, member.cells)
    if is_fit(theirs, @proofread) { member.approve(theirs) }
  }
}

// Changes a passage's words or who gets it. If neither differs, it isn't an edit.
pub fn Mailing.edit_passage(edit self, at: Size, template: Template, condition: Condition) {
  require at < @passages.size
  spec was = old @passages[at]
  spec is_edit = template != was.template or condition != was.condition
  claim @passages == (old @passages).with_item_at(at, Passage { ..was, template, condition })
  claim keeps_table(old self, self) and identical(@mapping, old @mapping)
  claim is_careful(old self, self)

  // Approval goes from exactly the letters that had the passage, or have it now.
  claim @members.size == old @members.size and every place, member in old @members {
    @members[place].is_approved()
      == (member.is_approved()
        and not (is_edit
          and ((old self).letter(member).contains(was.id) or @letter(member).contains(was.id))))
  }

  claim if is_edit { unreads_just([was.id], old self, self) } else { identical(self, old self) }

  edited = Passage { ..@passages[at], template, condition }
  if edited == @passages[at] { return }
  var passages = @passages
  passages[at] = edited
  @revise(passages, copy @mapping, [edited.id])

  // A letter that has the passage neither before nor after is unchanged.
  prove every member in old @members {
    (old self).letter(member).contains(was.id)
      or @letter(member).contains(was.id)
      or (old self).letter(member) == @letter(member)
  } by {
    letters.absent_passages_do_not_matter(old @passages, @passages, @mapping, member.cells)
  }
}

// A title isn't printed, so no approval depends on it.
pub fn Mailing.rename_passage(edit self, at: Size, title: Str) {
  require at < @passages.size
  claim is_careful(old self, self)
  claim @passages == (old @passages).with_item_at(at, Passage { ..old @passages[at], title })
  claim identical(self, Mailing { ..old self, passages: @passages })

  var passages = @passages
  passages[at].title = title
  @revise(passages, copy @mapping, [])

  // No letter has changed, so every approval stands.
  prove every member in old @members { (old self).letter(member) == @letter(member) }
  prove every place, member in old @members { @members[place] == member }
  prove @members == old @members
}

// Adds an empty passage, which is in nobody's letter yet.
pub fn Mailing.add_passage(edit self, at: Size) {
  require at <= @passages.size
  claim is_careful(old self, self)
  claim at < @passages.size and @passages.without(at) == old @passages
  claim identical(self, Mailing { ..old self, passages: @passages })

  id = (@passages.map(passage => passage.id).max() else 0) + 1
  var passages = @passages
  passages.insert(at, Passage { id })

  // An empty passage goes to nobody, so every letter is as it was.
  prove passages == @passages[..at] + [Passage { id }] + @passages[at..]
  prove @passages == @passages[..at] + @passages[at..]
  prove passages[at].template.pieces.is_empty() and passages[at].template.lone_blanks.is_empty()
  prove every member in @members { not passages[at].goes_to(@mapping, member.cells) }
  prove every member in @members {
    letters.passages_for(passages, @mapping, member.cells)
      == letters.passages_for(@passages, @mapping, member.cells)
  }

  @revise(passages, copy @mapping, [])

  // No letter has changed, so every approval stands.
  prove every member in old @members { (old self).letter(member) == @letter(member) }
  prove every place, member in old @members { @members[place] == member }
}

pub fn Mailing.remove_passage(edit self, at: Size) {
  require at < @passages.size
  claim is_careful(old self, self)
  claim @passages == (old @passages).without(at)
  claim keeps_table(old self, self) and identical(@mapping, old @mapping)
  claim unreads_just([old @passages[at].id], old self, self)

  // Approval goes from exactly the letters that had the passage.
  claim every place, member in old @members {
    @members[place].is_approved()
      == (member.is_approved() and not (old self).letter(member).contains(old @passages[at].id))
  }

  var passages = @passages
  removed = passages.remove(at)
  @revise(passages, copy @mapping, [removed.id])
}

pub fn Mailing.move_passage(edit self, from: Size, to: Size) {
  require from < @passages.size and to < @passages.size
  claim is_careful(old self, self)
  claim spares_unchanged(old self, self) and keeps_table(old self, self)
  claim @passages.get(to) == old @passages[from]
    and @passages.without(to) == (old @passages).without(from)
  claim @proofread == old @proofread and identical(@mapping, old @mapping)

  var passages = @passages
  moved = passages.remove(from)
  passages.insert(to, moved)
  @revise(passages, copy @mapping, [])
}

// Every passage that prints the blank has to be read again, since it now says something else.
pub fn Mailing.map_blank(edit self, blank: Blank, source: Source) {
  claim is_careful(old self, self)
  claim keeps_table(old self, self) and @passages == old @passages
  claim @mapping.has_ticks_of(old @mapping)
  claim every other: Blank {
    @mapping.source(other)
      == if other.key == blank.key { some(source) } else { (old @mapping).source(other) }
  }

  claim if (old @mapping).source(blank) != source {
    every wording: Wording {
      @proofread.has(wording)
        == ((old @proofread).has(wording) and not any passage in @passages {
          passage.id == wording.passage and passage.template.blanks().any(it => it.key == blank.key)
        })
    }
  }

  // A letter keeps its approval if it hasn't changed, and has nothing to be read again.
  claim every at, member in old @members {
    if (old self).letter(member) == @letter(member) and is_fit(@letter(member), @proofread) {
      @members[at] == member
    }
  }

  if @mapping.source(blank) == source { return }
  var mapping = @mapping
  mapping.set(blank, source)
  reworded = @passages.filter(passage => passage.template.blanks().any(it => it.key == blank.key))
  @revise(copy @passages, mapping, reworded.map(passage => passage.id))
}

// No passage has to be read again, since a line that's left out makes a wording of its own.
pub fn Mailing.set_optional(edit self, blank: Blank, is_optional: Bool) {
  claim is_careful(old self, self) and spares_unchanged(old self, self)
  claim keeps_table(old self, self) and @passages == old @passages and @proofread == old @proofread
  claim every other: Blank {
    @mapping.source(other) == (old @mapping).source(other)
      and @mapping.is_optional(other)
        == if other.key == blank.key { is_optional } else { (old @mapping).is_optional(other) }
  }

  // Ticking changes no letter that was complete, and nobody's approval or mark.
  claim every member in old @members {
    if is_optional and (old self).letter(member).is_complete() {
      @letter(member) == (old self).letter(member)
    }
  }

  claim if is_optional { @members == old @members }

  var mapping = @mapping
  mapping.set_optional(blank, is_optional)
  prove every member in @members {
    if compose(@passages, @mapping, member.cells) returns before {
      if compose(@passages, mapping, member.cells) returns after {
        if is_optional and before.is_complete() { after == before }
      }
    }
  } by {
    if compose(@passages, @mapping, member.cells) returns before {
      if compose(@passages, mapping, member.cells) returns _ {
        if is_optional and before.is_complete() {
          prove mapping.only_adds_ticks_to(@mapping)
          prove every passage in @passages { passage.goes_to(@mapping, member.cells) returns _ }
          letters.ticks_spare_complete_letter(@passages, @mapping, mapping, member.cells)
        }
      }
    }
  }

  @revise(copy @passages, mapping, [])

  // No passage is reworded, so a letter is untouched just if it's unchanged.
  prove every member in old @members {
    is_untouched((old self).letter(member), @letter(member), [])
      == ((old self).letter(member) == @letter(member))
  }
}

// Puts in new passages or a new mapping. The passages whose ids are in `reworded` have to be read
// again, and a letter loses its approval if it has one of those or has changed in any way.
fn Mailing.revise(edit self, take passages: List<Passage>, take mapping: Mapping, reworded: [Int]) {
  proved require are_distinct(passages.map(passage => passage.id))
  claim identical(@passages, passages) and identical(@mapping, mapping)
  claim @columns == old @columns
  claim @proofread == (old @proofread).filter(wording => not reworded.has(wording.passage))
  claim @members.size == old @members.size and every at, member in old @members {
    if is_untouched((old self).letter(member), @letter(member), reworded) {
      @members[at] == member
    } else {
      @members[at]
          == Member { ..member, stage: :unapproved, earlier_print: @members[at].earlier_print }
        and @members[at].earlier_print == last_printed(old self, member)
    }
  }

  for edit member in @members {
    if not member.is_approved() { continue }
    before = compose(@passages, @mapping, member.cells)
    after = compose(passages, mapping, member.cells)
    if not is_untouched(before, after, reworded) { member.withdraw(before) }
  }

  @proofread.retain(wording => not reworded.has(wording.passage))
  @passages = passages
  @mapping = mapping
}

fn is_untouched(before: Letter, after: Letter, reworded: [Int]) -> Bool {
  before == after and not reworded.any(id => before.contains(id))
}

// The member keeps their approval only if their letter reads just as it did.
pub fn Mailing.edit_member(edit self, at: Size, cells: [Text]) {
  require at < @members.size
  claim is_careful(old self, self)
  claim spares_unchanged(old self, self)
  claim @members[at].id == old @members[at].id and @members[at].cells == cells
  claim @members[at].unedited_cells() == (old @members[at]).unedited_cells()
  claim every other, member in old @members { other == at or @members[other] == member }
  claim identical(self, Mailing { ..old self, members: @members })

  before = @letter(@members[at])
  is_unchanged = compose(@passages, @mapping, cells) == before
  edit member = @members[at]
  member.set_cells(cells, copy member.unedited_cells())
  if not is_unchanged { member.withdraw(before) }
}

// The member is remembered, so that an update doesn't bring them back.
pub fn Mailing.remove_member(edit self, at: Size) {
  require at < @members.size
  claim @members == (old @members).without(at)
  claim @removed == old @removed + [old @members[at]]
  claim identical(self, Mailing { ..old self, members: @members, removed: @removed })

  @removed.push(@members.remove(at))
}

// Adds columns at the end, and gives each member the listing at their position.
pub fn Mailing.relist(edit self, new_columns: [Text], listings: [Listing]) {
  require listings.size == @members.size
  claim @columns == old @columns + new_columns
  claim @mapping.keeps(old @mapping)
  claim @members.size == old @members.size and every at, was in old @members {
    is_relisted(old self, was, self, @members[at], listings[at])
  }

  claim identical(self, Mailing {
    ..old self,
    columns: @columns,
    mapping: @mapping,
    members: @members,
  })

  mapping = @mapping.with_columns(new_columns, @columns.size)
  @members = List.filled_by(listings.size, at => @relisted(@members[at], listings[at], mapping))
  @mapping = mapping
  @columns += new_columns
}

// The member as they'll be once they have the listing, and the mailing has the mapping.
fn Mailing.relisted(self, was: Member, listing: Listing, mapping: Mapping) -> Member {
  var member = was
  if was.is_approved() {
    before = @letter(was)
    if compose(@passages, mapping, listing.cells) != before { member.withdraw(before) }
  }

  member.set_cells(listing.cells, listing.unedited)
  member
}

// Unlike those who are removed by hand, these members are forgotten.
pub fn Mailing.dismiss(edit self, ids: Set<Int>) {
  claim @members == (old @members).filter(member => not ids.has(member.id))
  claim identical(self, Mailing { ..old self, members: @members })

  @members.retain(member => not ids.has(member.id))
}

// Each row joins at the end, unapproved and unprinted, with a number that nobody has had.
pub fn Mailing.admit(edit self, rows: [List<Text>]) {
  claim @members.size == old @members.size + rows.size
    and @members[..old @members.size] == old @members
  claim every at, cells in rows {
    @members[old @members.size + at] == Member { id: old @last_id + 1 + at, cells }
  }

  claim identical(self, Mailing {
    ..old self,
    members: @members,
    last_id: old @last_id + rows.size,
  })

  @members += List.filled_by(rows.size, at => Member { id: @last_id + 1 + at, cells: rows[at] })
  @last_id += rows.size
}

// Keeps what the next update needs to know.
pub fn Mailing.remember(edit self, matched_on: [Text], removed: [Member]) {
  claim @matched_on == matched_on and @removed == removed
  claim identical(self, Mailing { ..old self, matched_on: @matched_on, removed: @removed })

  @matched_on = matched_on
  @removed = removed
}

// Replaces the members. A column may mean something else now, so proofreading and printing start
// over.
pub fn Mailing.replace_table(edit self, columns: [Text], rows: [List<Text>]) {
  claim @proofread.is_empty() and every member in @members { not member.is_approved() }
  claim every member in @members { last_printed(self, member) is none }
  claim @columns == columns and @members.map(member => member.cells) == rows
  claim @passages == old @passages and @mapping.has_ticks_of(old @mapping)
  claim @removed.is_empty() and every member in @members { member.table_cells is none }

  @mapping = @mapping.carried_over(@columns, columns)
  @columns = columns
  @members = List.filled_by(rows.size, at => Member { id: at + 1, cells: rows[at] })
  @proofread = []
  @removed = []
  @last_id = rows.size
  @matched_on = []
  @intakes = []
}

// Stamps the numbers from `first_id` on, which have just been given out.
pub fn Mailing.stamp_intake(edit self, first_id: Int, stamp: Int) {
  claim identical(self, Mailing { ..old self, intakes: @intakes })
  claim every member in @members {
    @recipient(member)
      == if member.id < first_id {
        (old self).recipient(member)
      } else {
        Recipient { id: member.id, stamp }
      }
  }

  if first_id > @last_id { return }
  @intakes.push(Intake { first_id, stamp })
}

pub fn Mailing.recipient(self, member: Member) -> Recipient { recipient_in(@intakes, member.id) }

// Records the letters as they were sent, whatever has become of their members' letters since.
pub fn Mailing.mark_printed(edit self, sent: Map<Recipient, Letter>) {
  claim identical(self, Mailing { ..old self, members: @members })
  claim @members.size == old @members.size and every at, was in old @members {
    now = @members[at]
    if sent.get(@recipient(was)) is some(letter) {
      is_same_row(was, now)
        and now.is_approved() == was.is_approved()
        and last_printed(self, now) == digests.of_letter(letter)
    } else {
      now == was
    }
  }

  for edit member in @members {
    letter = sent.get(recipient_in(@intakes, member.id)) else continue
    member.mark_printed(letter, compose(@passages, @mapping, member.cells))
  }
}

// The letters that count as printed go back on the pile, and are forgotten.
pub fn Mailing.put_back(edit self) {
  claim identical(self, Mailing { ..old self, members: @members })
  claim @members.size == old @members.size and every at, was in old @members {
    @members[at]
      == if was.stage == :printed {
        Member { ..was, stage: :approved, earlier_print: none }
      } else {
        was
      }
  }

  for edit member in @members {
    if member.is_printed() { member.set_earlier_print(none) }
  }
}
