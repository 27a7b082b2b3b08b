// Tells who was sent a letter, even after their row number has gone to someone else.

// The row numbers that one table or update gave out, from `first_id` up to the next intake's.
pub data Intake { first_id: Int, stamp: Int }

// A new table or Undo frees a number for someone else, so it takes its intake's stamp too to tell
// who was sent a letter. The example and an older page's members have none.
pub data Recipient { id: Int, stamp: Int? }

pub fn recipient_in(intakes: [Intake], id: Int) -> Recipient {
  Recipient { id, stamp: intakes.last_where(intake => intake.first_id <= id)?.stamp }
}
