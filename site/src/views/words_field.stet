// The field for a passage's words, which helps with writing blanks.
import browser
import icons { Icon }
import text_search
import widgets/combobox
import widgets/menus
import ../desk
import ../rules/blanks
import ../rules/letters { Passage }
import ../rules/templates { Template }

// A new blank ends in `ending` and a brace, with the caret between them. It's a slip until its
// words are typed, so no stand-in text can be printed by mistake.
table Insert | label: Str | ending: Str | example: Str {
  plain      | "Blank"    | ""          | `{Town}`
  fallback   | "Fallback" | " | "       | `{Name | friend}`
  many       | "Plural"   | ": "        | `{Boats: a boat / # boats}`
}

pub view WordsField(passage: Passage) {
  var caret = 0
  live source = desk.text_in(:words_of(passage.id)) else ""
  live names = blanks.on_offer(desk.mailing).map(blank => blank.name)
  live begun = templates.blank_being_typed(@source, @caret)
  live offered = if @begun is some(typed) {
    @names.filter(name => text_search.contains(name, typed))
  } else {
    []
  }

  live list = combobox.choices(@offered, mode: :in_text, on.pick: finish_blank(value))

  fn finish_blank(name: Str) {
    typed = @begun else return
    splice(@caret - typed.size, @caret, "{name}}", "")
  }

  fn insert(kind: Insert, name: Str) {
    at = caret_in(@source)
    start = "\{{name}{kind.ending}"
    if kind == :plain { splice(at, at, "{start}}", "") } else { splice(at, at, start, "}") }
  }

  fn splice(from: Int, to: Int, before_caret: Str, after_caret: Str) {
    start = "{@source[..from]}{before_caret}"
    desk.type_words(passage.id, "{start}{after_caret}{@source[to..]}")
    Window.focus("words")
    Window.place_caret("words", start)
  }

  <textarea
    id="words"
    aria-label="Words"
    dir="auto"
    aria-autocomplete="list"
    aria-controls={@list.id}
    aria-activedescendant={@list.active_id}
    value={@source}
    on.input={
      desk.type_words(passage.id, value)
      @caret = event.selection?.1 else 0
      @list.start_over()
    }
    on.keydown={_ = @list.press(event)}
    on.blur={
      @list.close()
      desk.leave_field()
    }
  ></textarea>
  <combobox.Listbox list={@list}>
    view row(name) { {name} }
  </combobox.Listbox>
  if not @list.is_showing and Template(@source).slips().first() is some(slip) {
    <small class="slip danger">
      "“{slip}” isn’t a proper blank yet. Write it like one of these:"
    </small>
  }
  <div class="inserts">
    for kind in Insert.all {
      <div>
        <menus.Menu class="small" disabled={@names.is_empty()}>
          view label() { <Icon name={icons.plus}/>{kind.label} }
          for name in @names {
            <menus.MenuItem on.click={insert(kind, name)}>{name}</menus.MenuItem>
          }
        </menus.Menu>
        <mark class="turn-{kind.name}">{kind.example}</mark>
      </div>
    }
  </div>
}

// The field remembers its caret while a menu has the focus, but counts it in UTF-16.
fn caret_in(source: Str) -> Int {
  field = document.get_element_by_id("words")?.as<HTMLTextAreaElement>() else return source.size
  String.slice(source, 0, field.selection_end).size
}
