// A letter on screen, with what was filled in marked.
import ../rules/directions { Direction }
import ../rules/letters { Letter, Paragraph }
import ./words { Words }

// `current` is the id of a passage to point out.
pub view Sheet(
  letter: Letter,
  current: Int? = none,
  note: view(Paragraph),
  children: view(),
  ...article,
) {
  <article class="sheet light" ...>
    ways = directions.of_paragraphs(letter)
    for place, paragraph in letter.paragraphs key paragraph.wording.passage {
      <div class="paragraph" class.current={paragraph.wording.passage == current}>
        <Prose paragraph={paragraph} direction={ways[place]}/>
        note(paragraph)
      </div>
    }
    if letter.paragraphs.is_empty() { <p class="muted">"No passage goes to this member."</p> }
    children()
  </article>
}

view Prose(paragraph: Paragraph, direction: Direction) {
  <p class="prose" dir={direction.name}>
    if paragraph.doubt is some(gap) {
      <mark class="gap" dir="ltr">"May not apply: {gap.message()}"</mark>" "
    }
    <Words paragraph={paragraph} direction={direction}/>
  </p>
}
