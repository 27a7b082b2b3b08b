// Draws a paragraph's words for both the screen and the paper, so that what's printed stands as it
// did when it was proofread.
import ../rules/directions { Direction, contained }
import ../rules/letters { Paragraph }

// Each fill is kept apart, so that it can't move the words around it. Only the screen marks it.
pub view Words(paragraph: Paragraph, direction: Direction, is_marked: Bool = true) {
  may_reorder = directions.may_reorder(paragraph, direction)

  for at, run in paragraph.runs key at {
    match run {
      :words(text) => "{text}"
      :filled(text, turn) => {
        drawn = if may_reorder { contained(text) } else { text }
        <bdi>
          if is_marked { <mark class="turn-{turn.name}">{drawn}</mark> } else { "{drawn}" }
        </bdi>
      }
      :gap(gap, _) => <mark class="gap" dir="ltr">{gap.message()}</mark>
    }
  }
}
