// A letter on screen, with what was filled in marked.
import ../rules/letters { Letter, Paragraph }

// `current` is the id of a passage to point out.
pub view Sheet(
  letter: Letter,
  current: Int? = none,
  note: view(Paragraph),
  children: view(),
  ...article,
) {
  <article class="sheet light" ...>
    for paragraph in letter.paragraphs key paragraph.wording.passage {
      <div class="paragraph" class.current={paragraph.wording.passage == current}>
        <Prose paragraph={paragraph}/>
        note(paragraph)
      </div>
    }
    if letter.paragraphs.is_empty() { <p class="muted">"No passage goes to this member."</p> }
    children()
  </article>
}

view Prose(paragraph: Paragraph) {
  <p class="prose" dir="auto">
    if paragraph.doubt is some(gap) { <mark class="gap">"May not apply: {gap.message()}"</mark>" " }
    for at, run in paragraph.runs key at {
      match run {
        :words(text) => "{text}"
        :filled(text, turn) => <mark class="turn-{turn.name}">{text}</mark>
        :gap(gap, _) => <mark class="gap">{gap.message()}</mark>
      }
    }
  </p>
}
