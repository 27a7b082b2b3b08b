// A mailing as the browser keeps it. Nothing in one is trusted until it has been checked.
import json { Json }
import ./digests
import ./letters { Letter, Passage, Wording, compose, is_fit }
import ./mailings { Mailing }
import ./mapping { Mapping }
import ./members { Member, is_same_row }
import ./promises { last_printed }
import ./recipients { Intake }

pub data Saved {
  columns: List<Text>,
  members: List<Member>,
  passages: List<Passage>,
  mapping: Mapping,
  proofread: List<Wording>,
  // Every page but the first writes this. old_saves.stet says what it's for.
  is_from_later_page: Bool = false,
  removed: List<Member> = [],
  last_id: Int = 0,
  matched_on: List<Text> = [],
  intakes: List<Intake> = [],
}

// The key stays as the saves already have it.
pub Saved is Json { is_from_later_page as "has_strict_numbers" }

pub fn Saved.new(mailing: Mailing) -> Saved {
  Saved {
    columns: mailing.columns,
    members: mailing.members,
    passages: mailing.passages,
    mapping: mailing.mapping,
    proofread: mailing.proofread,
    is_from_later_page: true,
    removed: mailing.removed,
    last_id: mailing.last_id,
    matched_on: mailing.matched_on,
    intakes: mailing.intakes,
  }
}

pub fn Saved.letter(self, cells: [Text]) -> Letter { compose(@passages, @mapping, cells) }

// A letter that isn't fit to print loses its approval, and one that's a repeat counts as printed.
pub fn Saved.check_approvals(edit self) {
  claim identical(self, Saved { ..old self, members: @members })
  claim every member in @members {
    not member.is_approved() or is_fit(compose(@passages, @mapping, member.cells), @proofread)
  }

  claim every member in @members {
    member.stage != :approved
      or member.earlier_print != digests.of_letter(compose(@passages, @mapping, member.cells))
  }

  for edit member in @members {
    if not member.is_approved() { continue }
    letter = compose(@passages, @mapping, member.cells)
    if is_fit(letter, @proofread) { member.notice_repeat(letter) } else { member.void_approval() }
  }
}

// Everything comes back as it was saved, but for the approval of a letter that isn't fit to print.
pub spec fn is_loaded_from(saved: Saved, loaded: Mailing) -> Bool {
  loaded.columns == saved.columns
    and loaded.passages == saved.passages
    and identical(loaded.mapping, saved.mapping)
    and loaded.proofread == saved.proofread
    and loaded.removed == saved.removed
    and loaded.last_id >= saved.last_id
    and loaded.matched_on == saved.matched_on
    and loaded.intakes == saved.intakes
    and loaded.members.size == saved.members.size
    and every at, member in saved.members {
      now = loaded.members[at]
      if is_fit(loaded.letter(member), saved.proofread) {
        is_same_row(member, now)
          and now.is_approved() == member.is_approved()
          and last_printed(loaded, now) == last_printed(loaded, member)
      } else {
        now == Member { ..member, stage: :unapproved }
      }
    }
}
