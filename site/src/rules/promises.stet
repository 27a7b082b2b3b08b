// What a change to a mailing can promise. The claims in mailings.stet and updates.stet are written
// in these terms, and none of this ever runs.
import ./digests
import ./letters { Wording }
import ./mailings { Mailing }
import ./members { Listing, Member, is_same_row }

// Whoever is approved now was approved before, for the very same letter.
pub spec fn grants_nothing(before: Mailing, after: Mailing) -> Bool {
  every member in after.members {
    not member.is_approved() or any was in before.members {
      was.id == member.id and was.is_approved() and before.letter(was) == after.letter(member)
    }
  }
}

// The digest of the letter that was last marked as printed for this member.
pub spec fn last_printed(mailing: Mailing, member: Member) -> Text? {
  if member.stage == :printed {
    some(digests.of_letter(mailing.letter(member)))
  } else {
    member.earlier_print
  }
}

// Whatever has become of a member's letter or its approval, the last one printed is remembered.
pub spec fn keeps_print_marks(before: Mailing, after: Mailing) -> Bool {
  every member in after.members {
    any was in before.members {
      was.id == member.id and last_printed(before, was) == last_printed(after, member)
    }
  }
}

// What every edit has to keep to: nobody gains approval by it, and whoever keeps
// theirs still gets the very letter that was approved, printed or not as it was.
pub spec fn is_careful(before: Mailing, after: Mailing) -> Bool {
  after.members.size == before.members.size and every at, member in after.members {
    if member.is_approved() {
      before.members[at].stage == member.stage
        and after.letter(member) == before.letter(before.members[at])
    }
  }
}

// The table is as it was, whatever has become of its approvals.
pub spec fn keeps_table(before: Mailing, after: Mailing) -> Bool {
  after.columns == before.columns
    and after.members.size == before.members.size
    and every at, member in before.members { is_same_row(member, after.members[at]) }
}

// The wordings of just these passages have to be read again.
pub spec fn unreads_just(passages: [Int], before: Mailing, after: Mailing) -> Bool {
  every wording: Wording {
    after.proofread.has(wording)
      == (before.proofread.has(wording) and not passages.has(wording.passage))
  }
}

// Nobody loses their approval unless their letter has changed.
pub spec fn spares_unchanged(before: Mailing, after: Mailing) -> Bool {
  after.members.size == before.members.size and every at, member in before.members {
    if before.letter(member) == after.letter(after.members[at]) {
      after.members[at].stage == member.stage
    }
  }
}

// The member has these cells now. They keep their approval just if their letter is unchanged, and
// the record of their last printed letter regardless.
pub spec fn is_relisted(
  before: Mailing,
  was: Member,
  after: Mailing,
  now: Member,
  listing: Listing,
) -> Bool {
  now.id == was.id
    and now.cells == listing.cells
    and now.unedited_cells() == listing.unedited
    and now.stage == (if after.letter(now) == before.letter(was) { was.stage } else { :unapproved })
    and last_printed(after, now) == last_printed(before, was)
}
