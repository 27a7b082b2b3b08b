// What the person is looking at. None of this is saved.
import ./desk
import ./rules/reviews { Entry }

var chosen_member: Int? = none

// The letter to proofread is the one that was chosen, or else the next that needs reading.
pub live open_letter: Entry? = if desk.review.entries.first_where(it => it.id == @chosen_member)
    is some(chosen) {
  chosen
} else {
  (desk.review.to_read + desk.review.samples).first().map(at => desk.review.entries[at])
}

pub fn read_letter(member: Int) { @chosen_member = member }
