// The whole mailing at a glance, with an envelope for each letter.
import ../attention
import ../desk
import ../rules/reviews { Review, Status }

// A change of color takes this long to cross the wall.
const sweep_ms = 500

fn advice(review: Review) -> Text {
  (unread, held) = (review.to_read.size, review.count(:held))
  if unread > 0 {
    return if review.count(:approved) > 0 { "Read {unread} more." } else { "Read {unread}." }
  }

  if held > 0 { return "Repair {held.with_commas()}." }
  if review.entries.is_empty() { "So far." } else { "All ready." }
}

pub view Tray() {
  live total = desk.review.entries.size
  live spotlit = if attention.step == :letter { attention.open_passage } else { none }

  <section class="tray" aria-label="All the letters">
    <div class="summary">
      <p class="headline">
        "{@total.with_noun("letter", "letters")}. "
        <em>{advice(desk.review)}</em>
      </p>
      <ul class="legend">
        for status in Status.all {
          <li>
            <span class="envelope is-{status.name}"></span>
            <b>"{desk.review.count(status).with_commas()}"</b>
            " {status.label.lower_ascii()}"
          </li>
        }
      </ul>
    </div>
    // The tables have all of this for a keyboard or a screen reader.
    <div class="wall" class.few={@total <= 100} class.crowded={@total > 1000} aria-hidden="true">
      for entry in desk.review.entries {
        <span
          class="envelope is-{entry.status.name}"
          role="presentation"
          class.dimmed={@spotlit is some(passage) and not entry.letter.contains(passage)}
          style.transition-delay="{sweep_ms * entry.at / @total}ms, 0s"
          on.click={attention.read_letter(entry.id)}
          data-tip="{entry.name} · {entry.status.label}"
        ></span>
      }
    </div>
  </section>
}
