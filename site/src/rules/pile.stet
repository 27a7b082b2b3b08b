// The pile is the approved letters that are still to be printed.
import ./digests
import ./letters { Letter }
import ./mailings { Mailing }
import ./members { Member }
import ./promises { last_printed }
import ./recipients { Recipient }

// Whose letters they are, in the order of printing.
pub fn members_on_pile(mailing: Mailing) -> List<Member> {
  mailing.members.filter(member => member.stage == :approved)
}

// The only letters that the page ever prints.
pub fn letters_to_print(mailing: Mailing) -> List<Letter> {
  // Each approved member who is still to be printed gets their own letter, once, in the list's
  // order.
  claim result == mailing.members.filter(it => it.stage == :approved).map(it => mailing.letter(it))

  // Nobody is sent the same letter twice running, and nobody misses one that has changed.
  claim result
    == mailing.members
      .filter(
        it => it.is_approved()
          and last_printed(mailing, it) != digests.of_letter(mailing.letter(it))
      )
      .map(it => mailing.letter(it))

  claim every letter in result {
    every paragraph in letter.paragraphs {
      mailing.proofread.has(paragraph.wording)
        and paragraph.doubt is none
        and every run in paragraph.runs { run is not :gap(_, _) }
    }
  }

  members_on_pile(mailing).map(member => mailing.letter(member))
}

// The same letters, each with whom it's for.
pub fn letters_to_send(mailing: Mailing) -> Map<Recipient, Letter> {
  claim every member in mailing.members {
    result.get(mailing.recipient(member))
      == if member.stage == :approved { some(mailing.letter(member)) } else { none }
  }

  claim every recipient, _ in result {
    any member in mailing.members { mailing.recipient(member) == recipient }
  }

  on_pile = members_on_pile(mailing)
  var sent = Map<Recipient, Letter>()
  for at, member in on_pile {
    invariant every other in mailing.members {
      sent.get(mailing.recipient(other))
        == if on_pile[..at].has(other) { some(mailing.letter(other)) } else { none }
    }

    sent[mailing.recipient(member)] = mailing.letter(member)
  }

  sent
}
