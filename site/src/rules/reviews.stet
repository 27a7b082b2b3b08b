// Everything that the page shows about a mailing, worked out in one go.
import ../rules/members { Member }
import ./groups { Group }
import ./letters { Letter, Wording, is_fit }
import ./mailings { Mailing }
import ./members { name_columns, name_of }
import ./samples

pub table Status | label: Str {
  approved       | "Approved"
  waiting        | "To approve"
  held           | "To repair"
}

// One member's letter. `at` is the member's position in the mailing.
pub data Entry { key id: Int, at: Size, name: Text, letter: Letter, status: Status }

pub type Review {
  pub readonly entries: List<Entry>,
  pub readonly groups: List<Group>,
  pub readonly samples: List<Size>,
  pub readonly to_read: List<Size>,
  pub readonly wording_counts: Map<Wording, Int>,
}

pub fn Review.new(mailing: Mailing) -> Review {
  claim result.entries.size == mailing.members.size
  claim every at, member in mailing.members { result.entries[at].letter == mailing.letter(member) }

  // Every wording in every letter is in a sample.
  claim every one in result.entries {
    every paragraph in one.letter.paragraphs {
      any at in result.samples { result.entries[at].letter.shows(paragraph.wording) }
    }
  }

  // Every passage that any member would get is in a sample.
  claim every member in mailing.members {
    every passage in mailing.passages {
      not passage.goes_to(mailing.mapping, member.cells)
        or any at in result.samples { result.entries[at].letter.contains(passage.id) }
    }
  }

  // No sample is there for nothing, and a complete letter's wordings are in complete samples.
  claim samples.none_was_idle(result.entries.map(it => it.letter), result.samples)
  claim samples.needs_no_repairs(result.entries.map(it => it.letter), result.samples)

  // The letters to repair are exactly the incomplete ones.
  claim every at, member in mailing.members {
    shown = result.entries[at]
    shown.id == member.id
      and shown.at == at
      and (shown.status == :approved) == member.is_approved()
      and (shown.status == :held) == not shown.letter.is_complete()
  }

  claim is_enough_to_read(result.to_read, result.entries, mailing.proofread)
  claim groups.is_grouping(result.groups, result.entries.map(it => it.letter))

  written = mailing.members.map(member => mailing.letter(member))
  naming = name_columns(mailing.columns)
  entries = List.filled_by(written.size, at => entry(mailing.members[at], at, written[at], naming))

  picked = samples.in_reading_order(written)
  prove every letter in written {
    every paragraph in letter.paragraphs {
      any at in picked { entries[at].letter.contains(paragraph.wording.passage) }
    }
  }

  to_read = still_to_read(entries, picked, mailing.proofread)
  prove every at, one in entries {
    one.letter == written[at] and (one.status == :held) == not one.letter.is_complete()
  }

  prove every at in picked {
    if written[at].is_complete() {
      every paragraph in written[at].paragraphs {
        will_be_read(paragraph.wording, to_read, entries, mailing.proofread)
      }
    }
  }

  Review {
    entries,
    groups: groups.group(written),
    samples: picked,
    to_read,
    wording_counts: samples.count_uses(written),
  }
}

// Only waiting letters are asked for. There's one for as long as anyone is waiting, and between
// them they have every unread wording that keeps someone waiting.
pub spec fn is_enough_to_read(to_read: [Size], entries: [Entry], proofread: [Wording]) -> Bool {
  (every at in to_read { at < entries.size and entries[at].status == :waiting })
    and every one in entries {
      if one.status == :waiting {
        to_read.size > 0 and every paragraph in one.letter.paragraphs {
          will_be_read(paragraph.wording, to_read, entries, proofread)
        }
      }
    }
}

pub spec fn will_be_read(
  wording: Wording,
  to_read: [Size],
  entries: [Entry],
  proofread: [Wording],
) -> Bool {
  proofread.has(wording)
    or any at in to_read { at < entries.size and entries[at].letter.shows(wording) }
}

// The letters that someone still has to approve, for every complete letter to be approved.
fn still_to_read(entries: [Entry], picked: [Size], proofread: [Wording]) -> List<Size> {
  claim every at in result { at < entries.size and entries[at].status == :waiting }
  claim result.size > 0 or every one in entries { one.status != :waiting }
  claim every at in picked {
    if entries[at].status == :waiting {
      every paragraph in entries[at].letter.paragraphs {
        will_be_read(paragraph.wording, result, entries, proofread)
      }
    }
  }

  var seen = Set.of(proofread), to_read = List<Size>()
  for at in picked {
    invariant every wording: Wording {
      if seen.has(wording) { will_be_read(wording, to_read, entries, proofread) }
    }

    if entries[at].status != :waiting { continue }
    paragraphs = entries[at].letter.paragraphs
    if paragraphs.all(paragraph => seen.has(paragraph.wording)) { continue }
    to_read.push(at)
    for paragraph in paragraphs { seen.add(paragraph.wording) }
  }

  // A letter can change and have no new wording, as when it loses a passage or is repaired.
  if to_read.is_empty() and entries.find_where(it => it.status == :waiting) is some(at) {
    to_read.push(at)
  }

  to_read
}

fn entry(member: Member, at: Size, letter: Letter, naming: [Size]) -> Entry {
  status: Status = if member.is_approved() {
    :approved
  } else if letter.is_complete() {
    :waiting
  } else {
    :held
  }

  Entry { id: member.id, at, name: name_of(member, naming), letter, status }
}

pub fn Review.count(self, status: Status) -> Int { @entries.count(it => it.status == status) }

// How many waiting letters would be approved along with this one, counting itself.
pub fn Review.cleared_by(self, sample: Letter, proofread: [Wording]) -> Int {
  wordings = sample.wordings() + proofread
  @entries.count(it => it.status == :waiting and is_fit(it.letter, wordings))
}
