// What the person is looking at. None of this is saved.
import ./desk
import ./rules/reviews { Entry }

pub table Step | label: Str {
  members      | "Members"
  letter       | "Letter"
  blanks       | "Blanks"
  groups       | "Groups"
  proofread    | "Proofread"
  repair       | "Repair"
  print        | "Print"
}

pub var step = first_step()
pub var open_passage: Int? = none
pub var open_row: Int? = none
var chosen_member: Int? = none

// The letter to proofread is the one that was chosen, or else the next that needs reading.
pub live open_letter: Entry? = if desk.review.entries.first_where(it => it.id == @chosen_member)
    is some(chosen) {
  chosen
} else {
  (desk.review.to_read + desk.review.samples).first().map(at => desk.review.entries[at])
}

// Proofreading picks up at whatever needs reading by the time the person comes back to it.
pub fn go_to(next: Step) {
  @step = next
  @chosen_member = none
}

pub fn read_letter(member: Int) {
  @chosen_member = member
  @step = :proofread
  Window.scroll_into_view("reader-heading")
}

pub fn write_passage(id: Int) {
  @open_passage = id
  @step = :letter
  Window.focus("words")
}

pub fn close_passage() {
  id = @open_passage.take() else return
  Window.focus(if desk.mailing.passage(id) is none { "add-passage" } else { "passage-{id}" })
}

pub fn edit_row(member: Int?) { @open_row = member }

pub fn show_new_mailing() {
  @open_passage = none
  go_to(first_step())
}

fn first_step() -> Step {
  if desk.mailing.members.is_empty() { :members } else { :proofread }
}
