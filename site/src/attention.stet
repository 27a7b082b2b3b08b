// What the person is looking at. None of this is saved.
import ./desk
import ./rules/reviews { Entry }

pub table Step | label: Str {
  members      | "Members"
  proofread    | "Proofread"
}

pub var step = if desk.mailing.members.is_empty() { Step.members } else { Step.proofread }
var chosen_member: Int? = none

// The letter to proofread is the one that was chosen, or else the next that needs reading.
pub live open_letter: Entry? = if desk.review.entries.first_where(it => it.id == @chosen_member)
    is some(chosen) {
  chosen
} else {
  (desk.review.to_read + desk.review.samples).first().map(at => desk.review.entries[at])
}

pub fn go_to(next: Step) { @step = next }

pub fn read_letter(member: Int) {
  @chosen_member = member
  @step = :proofread
}

pub fn start_over() { @chosen_member = none }
