// The rows whose letters can't be finished, and why.
import fields
import icons { Icon }
import extra/data_table { DataTable }
import ../attention
import ../desk
import ../rules/blanks
import ../rules/reviews { Entry }

pub data Row { id: Int, name: Text, problem: Text }
pub Row is fields.Fields

fn row_of(entry: Entry) -> Row {
  gaps = entry.letter.gaps().map(gap => gap.message())
  problem = if gaps.is_empty() { "No passage goes to this member" } else { gaps.join(", and ") }
  Row { id: entry.id, name: entry.name, problem }
}

pub view Repair() {
  live rows = desk.review.entries.filter(entry => entry.status == :held).map(row_of)
  live columns = [
    data_table.column("name", "Member"),
    data_table.column("problem", "What’s wrong", filter: true, cell_class: "wrap"),
    data_table.column("id", "Row"),
    data_table.actions_column("Repair", width: 120),
  ]
  live table = data_table.table(@rows, row => "{row.id}", @columns)

  <section class="step">
    <h2>"Repair list"</h2>
    if @rows.is_empty() {
      <p class="empty">"There’s nothing to repair."</p>
    } else {
      <p class="muted">
        "These letters won’t print as they are. Mend the row, or give the blank a fallback. "
        "If it has a line to itself, you can "
        <button class="link" on.click={attention.go_to(:blanks)}>"tick it as Optional"</button>
        " to leave that line out."
      </p>
      <LetterFaults/>
      <div class="card stack">
        <DataTable table={@table} label="Rows to repair">
          view cell(row, field) {
            if field == "actions" {
              <button
                class="small"
                aria-label="Repair row {row.id}"
                on.click={attention.edit_row(row.id)}
              >
                <Icon name={icons.wrench}/>"Repair"
              </button>
            } else {
              "{@table.cell_text(row, field)}"
            }
          }
        </DataTable>
      </div>
    }
  </section>
}

// No change to a row would mend these.
view LetterFaults() {
  for blank in blanks.unmapped(desk.mailing) key blank.key {
    <p class="alert warning">
      <span>
        "The blank “{blank.name}” has no column. "
        <button class="link" on.click={attention.go_to(:blanks)}>"Choose one"</button>
      </span>
    </p>
  }
  for passage in desk.mailing.passages if not passage.template.slips().is_empty() {
    <p class="alert warning">
      <span>
        "“{passage.name()}” has a mistyped blank. "
        <button class="link" on.click={attention.write_passage(passage.id)}>
          "Edit the passage"
        </button>
      </span>
    </p>
  }
}
