// One passage in the list, which opens for editing.
import icons { Icon }
import widgets/toasts
import ../attention
import ../desk
import ../rules/letters { Passage }
import ../rules/templates { Template }
import ./condition_dialog { ConditionDialog }
import ./words_field { WordsField }

pub view PassageCard(passage: Passage) {
  live recipients = desk.review.entries.count(it => it.letter.contains(passage.id))

  if attention.open_passage == passage.id {
    <Editor passage={passage} recipients={@recipients}/>
  } else {
    <button
      class="plain closed"
      id="passage-{passage.id}"
      aria-label="Edit {passage.name()}"
      on.click={attention.write_passage(passage.id)}
    >
      <span class="heading">
        <b>{passage.name()}</b>
        <small class="who">{passage.condition.summary()}</small>
        <Reach count={@recipients}/>
      </span>
      <Draft template={passage.template}/>
    </button>
  }
}

view Reach(count: Int) {
  <span class="badge reach" class.warning={count == 0}>{count.with_noun("letter", "letters")}</span>
}

// A mark with a direction of its own has no say in the passage's.
view Draft(template: Template) {
  <span class="draft" dir="auto">
    for at, piece in template.pieces key at {
      match piece {
        :words(text) => "{text}"
        :blank(blank) => <mark dir="auto">{blank.name}</mark>
        :fallback(blank, words) => <mark class="turn-fallback" dir="auto">
          "{blank.name} | {words}"
        </mark>
        :plural(blank, one, many) => <mark class="turn-many" dir="auto">
          "{blank.name}: {one} / {many}"
        </mark>
        :slip(text) => <mark class="gap" dir="auto">{text}</mark>
      }
    }
  </span>
}

view Editor(passage: Passage, recipients: Int) {
  var is_choosing = false
  live at_stake =
    desk.review.entries.count(it => it.status == :approved and it.letter.contains(passage.id))

  fn remove() {
    if not desk.change_passage(passage.id, (it, at) => it.remove_passage(at)) { return }
    attention.close_passage()
    toasts.show("The passage is deleted. Undo brings it back.")
  }

  <div class="editor">
    <div class="heading">
      <input
        class="title"
        aria-label="Title"
        placeholder="A title, just for you"
        value={passage.title}
        on.input={desk.type_title(passage.id, value)}
        on.blur={desk.leave_field()}
      />
      <Reach count={recipients}/>
    </div>
    <button class="audience" data-tip="Choose who gets this passage" on.click={@is_choosing = true}>
      <Icon name={icons.users}/>{passage.condition.summary()}<Icon name={icons.chevron_down}/>
    </button>
    if @is_choosing {
      <ConditionDialog passage={passage} on.close={@is_choosing = false}/>
    }
    <WordsField passage={passage}/>
    <footer>
      <small class="stake">
        if @at_stake > 0 {
          "Editing this withdraws approval from {@at_stake.with_noun("letter", "letters")}."
        }
      </small>
      <button class="ghost small" on.click={remove()}><Icon name={icons.trash_2}/>"Delete"</button>
      <button class="small" on.click={attention.close_passage()}>"Done"</button>
    </footer>
  </div>
}
