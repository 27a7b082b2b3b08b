// A letter on screen, with what was filled in marked.
import ../rules/directions { Direction, contained }
import ../rules/letters { Letter, Paragraph }

// `current` is the id of a passage to point out.
pub view Sheet(
  letter: Letter,
  current: Int? = none,
  note: view(Paragraph),
  children: view(),
  ...article,
) {
  <article class="sheet light" ...>
    ways = directions.of_paragraphs(letter)
    for place, paragraph in letter.paragraphs key paragraph.wording.passage {
      <div class="paragraph" class.current={paragraph.wording.passage == current}>
        <Prose paragraph={paragraph} direction={ways[place]}/>
        note(paragraph)
      </div>
    }
    if letter.paragraphs.is_empty() { <p class="muted">"No passage goes to this member."</p> }
    children()
  </article>
}

view Prose(paragraph: Paragraph, direction: Direction) {
  live may_reorder = directions.may_reorder(paragraph, direction)

  <p class="prose" dir={direction.name}>
    if paragraph.doubt is some(gap) {
      <mark class="gap" dir="ltr">"May not apply: {gap.message()}"</mark>" "
    }
    for at, run in paragraph.runs key at {
      match run {
        :words(text) => "{text}"
        :filled(text, turn) => {
          drawn = if @may_reorder { contained(text) } else { text }
          <bdi><mark class="turn-{turn.name}">{drawn}</mark></bdi>
        }
        :gap(gap, _) => <mark class="gap" dir="ltr">{gap.message()}</mark>
      }
    }
  </p>
}
