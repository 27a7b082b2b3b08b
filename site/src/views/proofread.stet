// The samples, one at a time, with a note in the margin for each paragraph.
import icons { Icon }
import ../attention
import ../desk
import ../rules/letters { Wording }
import ../rules/reviews { Entry }
import ./masthead { Welcome }
import ./odd_values { OddValues }
import ./sheet { Sheet }

// A wording is rare if at most one letter in this many has it.
const rare_one_in = 50

pub view Proofread() {
  <OddValues/>
  if attention.open_letter is some(entry) {
    <div class="proofread">
      <Samples open={entry.id}/>
      <Reader entry={entry}/>
    </div>
  } else {
    <p class="empty">"Samples appear here once you have some members and a letter."</p>
  }
}

fn is_read(wording: Wording) -> Bool { desk.mailing.proofread.has(wording) }

fn progress_of(entry: Entry) -> Text {
  if entry.status != :waiting { return entry.status.label }
  unread = entry.letter.paragraphs.count(paragraph => not is_read(paragraph.wording))
  if unread == 0 { "Changed" } else { unread.with_noun("unread wording", "unread wordings") }
}

view Samples(open: Int) {
  live wordings = desk.review.wording_counts.size
  live done = desk.review.wording_counts.count((wording, _) => is_read(wording))

  <section class="samples">
    <h2>"Samples"</h2>
    <p class="muted">"Between them, these show every wording that anyone on the list will get."</p>
    <ol>
      for at in desk.review.samples {
        entry = desk.review.entries.get(at) else continue
        <li>
          <button
            class="plain sample"
            aria-current={if entry.id == open { "true" }}
            on.click={attention.read_letter(entry.id)}
          >
            <span class="sign is-{entry.status.name}">
              match entry.status {
                :approved => <Icon name={icons.mail_check}/>
                :waiting => <Icon name={icons.mail_open}/>
                :held => <Icon name={icons.mail_warning}/>
              }
            </span>
            <b>{entry.name}</b>
            <small>{progress_of(entry)}</small>
          </button>
        </li>
      }
    </ol>
    <label>
      <small class="coverage">"{@done} of {@wordings.with_noun("wording", "wordings")} read"</small>
      <progress value={@done} max={@wordings}></progress>
    </label>
    <Welcome/>
  </section>
}

view Reader(entry: Entry) {
  live place = desk.review.samples.find(entry.at)

  <section class="reader">
    <h2 id="reader-heading">
      {entry.name}" "
      <small>
        if @place is some(place) {
          "Sample {place + 1} of {desk.review.samples.size}"
        } else {
          "Row {entry.id}"
        }
      </small>
    </h2>
    <Sheet letter={entry.letter} key={entry.id}>
      view note(paragraph) { <Note wording={paragraph.wording}/> }
      if entry.status == :approved { <p class="stamp">"Approved"</p> }
    </Sheet>
    <Decision entry={entry}/>
  </section>
}

view Note(wording: Wording) {
  live name = desk.mailing.passage(wording.passage)?.name() else ""
  live count = desk.review.wording_counts.get(wording) else 0

  <aside class="note" class.unread={not is_read(wording)}>
    <button
      class="link"
      aria-label="Edit {@name}"
      on.click={attention.write_passage(wording.passage)}
    >
      {@name}<Icon name={icons.pencil}/>
    </button>
    if @count * rare_one_in <= desk.review.entries.size {
      " " <span class="badge danger">"rare"</span>
    }
    <small>
      if not wording.label().is_empty() { "{wording.label()} · " }
      "{@count.with_noun("letter", "letters")} · "
      if is_read(wording) { "read" } else { "unread" }
    </small>
  </aside>
}

// Approve and Next never take each other's place, so a double click can't approve an unseen letter.
view Decision(entry: Entry) {
  live next = desk.review.to_read.first_where(at => at != entry.at)
  live cleared = desk.review.cleared_by(entry.letter, desk.mailing.proofread)

  fn approve() {
    at = entry.at
    attention.read_letter(entry.id)
    _ = desk.change(it => it.approve(at))
  }

  <footer class="decision">
    <p role="status">
      match entry.status {
        :waiting => "If this reads well, approving it clears {@cleared.with_noun("letter", "letters")} to print."
        :held => "This letter can’t be approved until it’s repaired."
        :approved if @next is none => {
          "Every complete letter is approved. "
          <button class="link" on.click={attention.go_to(:print)}>"Go on to print"</button>
        }
        :approved => "Approved. There’s more to read."
      }
    </p>
    if entry.status == :held {
      <button on.click={attention.edit_row(entry.id)}>
        <Icon name={icons.wrench}/>"Repair this row"
      </button>
    }
    <button class="primary" disabled={entry.status != :waiting} on.click={approve()}>
      <Icon name={icons.stamp}/>"Approve"
    </button>
    <button
      disabled={@next is none}
      on.click={if @next is some(at) { attention.read_letter(desk.review.entries[at].id) }}
    >
      "Next"<Icon name={icons.arrow_right}/>
    </button>
  </footer>
}
