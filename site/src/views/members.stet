// The member table.
import browser
import fields
import icons { Icon }
import extra/data_table { Column, DataTable }
import widgets/dialog
import ../attention
import ../desk
import ../rules/cells { cell_at }
import ../rules/reviews { Entry, Status }
import ../rules/rosters { Roster }
import ./paste { PasteForm }
import ./update_dialog { UpdateDialog }

// The pasted columns aren't fields, so the table searches `all_cells` in their place.
pub data Row { id: Int, name: Text, status: Status, cells: List<Text>, all_cells: Text }
pub Row is fields.Fields

// This outlives the form, so that a look at another step doesn't lose it.
var pasted = ""

pub view Members() {
  var is_pasting = false
  var is_updating = false

  fn close_form() {
    @is_pasting = false
    @pasted = ""
  }

  fn replace_table(roster: Roster) -> Bool {
    if not desk.take_in(1, it => it.replace_table(roster.columns, roster.rows)) { return false }
    close_form()
    true
  }

  if desk.mailing.members.is_empty() {
    <div class="card">
      <PasteForm
        text={edit @pasted}
        on.table={if replace_table(value) { attention.go_to(:letter) }}
      >
        // Everyone has gone, but what was read and who was removed are still known.
        if not desk.mailing.columns.is_empty() {
          <button type="button" class="ghost" on.click={@is_updating = true}>
            "Update the list"
          </button>
        }
      </PasteForm>
    </div>
  } else {
    <section class="step">
      <header>
        <h2>{desk.mailing.members.size.with_noun("member", "members")}</h2>
        <button class="ghost" on.click={download()}>
          <Icon name={icons.download}/>"Download as CSV"
        </button>
        <button class="ghost" on.click={@is_pasting = true}>
          <Icon name={icons.clipboard_paste}/>"Paste a new table"
        </button>
        <button class="primary" on.click={@is_updating = true}>
          <Icon name={icons.refresh_cw}/>"Update the list"
        </button>
      </header>
      <MemberTable key={desk.mailing.columns.join("|")}/>
    </section>
  }
  if @is_pasting {
    <dialog.AlertDialog class="roomy" aria-label="New table" on.close={close_form()}>
      <PasteForm text={edit @pasted} on.table={_ = replace_table(value)}>
        <button type="button" class="ghost" on.click={close_form()}>"Cancel"</button>
        <small class="muted">"Your letter is kept, and proofreading starts over."</small>
      </PasteForm>
    </dialog.AlertDialog>
  }
  if @is_updating { <UpdateDialog on.close={@is_updating = false}/> }
}

fn download() {
  roster = Roster { columns: desk.mailing.columns, rows: desk.mailing.members.map(it => it.cells) }
  Files.download(File([roster.to_csv()], "members.csv"))
}

fn columns_for(names: [Text]) -> List<Column> {
  statuses = Status.all.map(it => data_table.FilterOption { value: it.name, label: it.label })
  var columns: List<Column> = [
    data_table.column("id", "Row", also_shows: ["all_cells"]),
    data_table.column("status", "Status", options: statuses),
  ]
  for at, name in names {
    columns.push(data_table.column("{at}", name, has_data: false))
  }

  columns.push(data_table.actions_column("Edit"))
  columns
}

fn row_of(entry: Entry, cells: [Text]) -> Row {
  Row { id: entry.id, name: entry.name, status: entry.status, cells, all_cells: cells.join(" ") }
}

view MemberTable() {
  live rows = desk.review.entries.map(it => row_of(it, desk.mailing.members[it.at].cells))
  live columns = columns_for(desk.mailing.columns)
  live table = data_table.table(@rows, row => "{row.id}", @columns)

  <div class="card stack">
    <DataTable table={@table} label="Members" cards={false}>
      view cell(row, field) {
        if field == "status" {
          <button
            class="link status-{row.status.name}"
            aria-label="{row.status.label}: letter to {row.name}"
            on.click={attention.read_letter(row.id)}
          >
            {row.status.label}
          </button>
        } else if field == "actions" {
          <button
            class="ghost icon small"
            aria-label="Edit row {row.id}"
            on.click={attention.edit_row(row.id)}
          >
            <Icon name={icons.pencil}/>
          </button>
        } else if field.to_int() is some(at) {
          "{cell_at(row.cells, at)}"
        } else {
          "{@table.cell_text(row, field)}"
        }
      }
    </DataTable>
  </div>
}
