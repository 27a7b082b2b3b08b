// Takes a member table that's pasted, chosen or dropped, and says what it found before using it.
import icons { Icon }
import uploads
import ../rules/rosters { Roster }

type Reading = nothing | found(Roster) | refused(Text)

fn reading_of(text: Str) -> Reading {
  if text.is_blank() { return :nothing }
  :found(rosters.parse(text) catch error { return :refused(error.message()) })
}

pub view PasteForm(
  edit text: Text,
  heading: Str = "Paste your members",
  button: Str = "Use this table",
  on.table: Roster,
  children: view(),
) {
  var is_file_unreadable = false
  live reading = reading_of(@text)

  action load(file: File) {
    queue if running

    contents = await Files.read_text(file)
    @is_file_unreadable = contents is none
    if contents is some(table) { @text = table }
  }

  fn use_table() {
    :found(roster) = copy @reading else return
    on.table(roster)
  }

  <uploads.DropZone on.files={if value.first() is some(file) { load(file) }}>
    <form class="stack" on.submit={use_table()}>
      <h2>{heading}</h2>
      <p class="muted">
        "Copy the whole table from your spreadsheet, with its column names. It stays in this browser."
      </p>
      <textarea
        aria-label="Member table"
        placeholder="Name, Town, Boats\nAda Lee, Ely, 2"
        wrap="off"
        spellcheck="false"
        value={edit @text}
        on.input={@is_file_unreadable = false}
        // Excel copies a picture of the cells too, which the drop zone would take for a file.
        on.paste={if not event.text.is_empty() { event.stop_propagation() }}
      ></textarea>
      <p class="reading" role="status">
        if @is_file_unreadable {
          <span class="danger">
            "That file isn’t plain text. Save it as “CSV UTF-8”, or paste its cells."
          </span>
          <br/>
        }
        match @reading {
          :nothing => {}
          :refused(why) => <span class="danger">{why}</span>
          :found(
            roster
          ) => "{roster.rows.size.with_noun("member", "members")}, with {roster.columns.join(", ")}."
        }
      </p>
      <footer>
        <button class="primary" disabled={@reading is not :found(_)}>{button}</button>
        <uploads.FileButton
          accept=".csv,.tsv,.txt"
          multiple={false}
          on.files={if value.first() is some(file) { load(file) }}
        >
          <Icon name={icons.file_up}/>"Choose a CSV file"
        </uploads.FileButton>
        children()
      </footer>
    </form>
  </uploads.DropZone>
}
