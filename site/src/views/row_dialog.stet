// Edits one member's cells, beside the letter that they would make.
import browser
import unicode
import widgets/dialog
import ../desk
import ../rules/cells { cell_at, with_plain_breaks }
import ../rules/letters { compose }
import ../rules/members { Member }
import ./sheet { Sheet }

pub view RowDialog(member: Member, on.close) {
  var typed = List.filled_by(desk.mailing.columns.size, at => "{cell_at(member.cells, at)}")
  live cells =
    List.filled_by(@typed.size, at => cell_to_save(@typed[at], cell_at(member.cells, at)))
  live letter = compose(desk.mailing.passages, desk.mailing.mapping, @cells)
  live faulty = @letter.gaps().filter_map(gap => desk.mailing.mapping.column_behind(gap))
  var first_faulty = @faulty.min()

  // A cell also gets the focus from a click, as the row opens, and as the browser comes back to
  // the page. Only the key that came just before tells Tab from those.
  var is_tabbing = false

  fn save() {
    edited = copy @cells
    if desk.change_member(member.id, (it, at) => it.edit_member(at, edited)) { on.close() }
  }

  // Enter saves, except in a cell that already had several lines.
  fn press_enter(key: KeyEvent, column: Int) {
    if cell_at(member.cells, column).has('\n') { return }
    key.prevent_default()
    save()
  }

  fn enter_cell(field: HTMLTextAreaElement) {
    if @is_tabbing and not with_plain_breaks(field.value).has('\n') { field.select() }
  }

  fn remove() {
    if desk.change_member(member.id, (it, at) => it.remove_member(at)) { on.close() }
  }

  <dialog.AlertDialog
    class="roomy"
    aria-label="Row {member.id}"
    on.close={on.close()}
    on.keydown={@is_tabbing = event.key == "Tab" and not (event.ctrl or event.alt or event.meta)}
    on.pointerdown={@is_tabbing = false}
    on.focusin={@is_tabbing = false}
  >
    <form class="stack" on.submit={save()}>
      <h2>
        "Row {member.id} "
        <small role="status">
          if @letter.is_complete() {
            "This letter is complete."
          } else {
            "This letter is incomplete."
          }
        </small>
      </h2>
      <div class="beside">
        <div class="cells">
          for at, column in desk.mailing.columns key at {
            if at >= @typed.size { continue }
            <label class.faulty={@faulty.has(Size(at))}>
              {column}
              <textarea
                rows={@typed[at].split('\n').list().size}
                autofocus={at == (@first_faulty else 0)}
                value={edit @typed[at]}
                on.keydown.enter={press_enter(event, at)}
                on.focus={enter_cell(field_of(event.handle))}
                on.blur={leave_cell(field_of(event.handle))}
              ></textarea>
            </label>
          }
          <small class="hint muted">"Shift+Enter starts a new line."</small>
        </div>
        <Sheet letter={@letter}/>
      </div>
      <footer>
        <button type="button" class="ghost remove" on.click={remove()}>
          "Remove from the list"
        </button>
        <button class="primary">"Save"</button>
        <button type="button" class="ghost" on.click={on.close()}>"Cancel"</button>
      </footer>
    </form>
  </dialog.AlertDialog>
}

// A table can give a cell a space at its start, so only what was typed in is tidied.
fn cell_to_save(typed: Str, was: Str) -> Text {
  if typed == was { was } else { unicode.trim(with_plain_breaks(typed)) }
}

fn field_of(handle: EventHandle) -> HTMLTextAreaElement {
  browser.event_of(handle)?.target?.as<HTMLTextAreaElement>() else panic("a cell is a textarea")
}

// The browser would bring the selection back with the focus, as at a click on the cell's name. A
// cell stays the active element while another tab is looked at, and then it keeps its selection.
fn leave_cell(field: HTMLTextAreaElement) {
  if not field.is_same_node(document.active_element) { field.selection_start = field.selection_end }
}
