// The letter's passages, beside a preview of how they come out.
import icons { Icon }
import extra/sortable { Sortable }
import ../attention
import ../desk
import ./passage_card { PassageCard }
import ./sheet { Sheet }

pub view LetterStep() {
  <div class="writing">
    <section class="step">
      <header>
        <h2>"Passages"</h2>
        <button id="add-passage" class="primary" on.click={add_passage()}>
          <Icon name={icons.plus}/>"Add a passage"
        </button>
      </header>
      if desk.mailing.passages.is_empty() {
        <p class="empty">
          "A letter is made of passages, each for everyone or just for some. Start with a greeting."
        </p>
      }
      <Sortable
        class="passages"
        label="Passages"
        items={desk.mailing.passages}
        id={passage => passage.id}
        name={passage => passage.name()}
        by_handle_only
        on.move={move_passage(value.from.index, value.to.index)}
      >
        view row(passage) { <PassageCard passage={passage}/> }
      </Sortable>
    </section>
    <Preview key={attention.open_passage else 0}/>
  </div>
}

// A new passage goes after the one that's open, or else at the end.
fn add_passage() {
  open = desk.mailing.passages.find_where(passage => passage.id == attention.open_passage)
  at = open.map(it => it + 1) else desk.mailing.passages.size
  if not desk.change(it => it.add_passage(at)) { return }
  attention.write_passage(desk.mailing.passages[at].id)
}

fn move_passage(from: Size, to: Size) { _ = desk.change(it => it.move_passage(from, to)) }

// Leafs through the letters that have the open passage, or through all of them if none has.
view Preview() {
  var leaf = 0
  live with_passage = desk.review.entries
    .filter(it => it.letter.contains(attention.open_passage else 0))
    .map(it => it.at)
  live count = if @with_passage.is_empty() { desk.review.entries.size } else { @with_passage.size }

  <section class="step preview">
    if @count == 0 {
      <p class="empty">"Paste your members to see their letters here."</p>
    } else {
      place = @leaf.floor_mod(@count)
      entry = desk.review.entries[@with_passage.get(place) else place]
      <header>
        <h2>
          "To "<bdi>{entry.name}</bdi>" "<small>"{place + 1} of {@count.with_commas()}"</small>
        </h2>
        <button class="ghost icon" aria-label="Previous letter" on.click={@leaf -= 1}>
          <Icon name={icons.chevron_left}/>
        </button>
        <button class="ghost icon" aria-label="Next letter" on.click={@leaf += 1}>
          <Icon name={icons.chevron_right}/>
        </button>
      </header>
      <Sheet letter={entry.letter} current={attention.open_passage}/>
    }
  </section>
}
