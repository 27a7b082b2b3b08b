// What an update would do: each kind of change with its count, which opens to list them all.
import fields
import extra/data_table { Column }
import ../desk
import ../rules/cells { has_ink }
import ../rules/members { Member, name_columns, name_in, name_of }
import ../rules/previews { Cell, Preview }
import ../rules/rosters { Roster }
import ../rules/updates { Update }

// A list this short starts out open.
const few = 5

// One line of any of the lists, each of which shows some of these fields.
pub data Line {
  row: Int,
  name: Text,
  cells: Text = "",
  letter: Text = "",
  column: Text = "",
  was: Text = "",
  now: Text = "",
  said: Text = "",
}

pub Line is fields.Fields

fn summary_of(cells: [Text]) -> Text { cells.filter(cell => has_ink(cell)).join(" · ") }

fn print_note(member: Member) -> Text {
  if member.is_printed() { return "Already printed" }
  if member.earlier_print is none { "Not printed" } else { "An earlier one was printed" }
}

fn member_lines(members: [Member], columns: [Text]) -> List<Line> {
  naming = name_columns(columns)
  members.map(it => Line {
    row: it.id,
    name: name_of(it, naming),
    cells: summary_of(it.cells),
    letter: print_note(it),
  })
}

fn cell_lines(cells: [Cell]) -> List<Line> {
  naming = name_columns(desk.mailing.columns)
  names = Map.of(desk.mailing.members, it => (it.id, name_of(it, naming)))
  cells.map(it => Line {
    row: it.member,
    name: names.get(it.member) else "",
    column: desk.mailing.columns.get(it.column) else "",
    was: it.was,
    now: it.now,
    said: it.now_said,
  })
}

fn table_lines(rows: [Size], roster: Roster) -> List<Line> {
  naming = name_columns(roster.columns)
  rows.map(at => Line {
    row: at + 1,
    name: name_in(roster.rows[at], naming) else "",
    cells: summary_of(roster.rows[at]),
  })
}

// The headings are pairs of a field and its label.
fn columns_of(headings: [(Str, Str)], number: Str = "Row") -> List<Column> {
  ([("name", "Member"), ("row", number)] + headings).map(
    ((field, label)) => data_table.column(
      field,
      label,
      sortable: false,
      cell_class: "wrap",
      has_data: field != "back",
    )
  )
}

fn withdrawn_title(members: [Member]) -> Text {
  title = members.size.with_noun("letter loses approval", "letters lose approval")
  if members.is_empty() { return title }
  "{title} ({members.count(it => it.is_printed()).with_commas()} already printed)"
}

pub view Changes(update: Update, roster: Roster, edit brought_back: List<Size>) {
  live preview = Preview(desk.mailing, update)
  live staying_out = update.returners.count(row => not @brought_back.has(row))

  fn bring_back(row: Size, is_back: Bool) {
    @brought_back.retain(it => it != row)
    if is_back { @brought_back.push(row) }
  }

  <div class="changes">
    if @preview.changes_nothing { <p class="alert" role="status">"Nothing would change."</p> }
    <ChangeList
      title={@preview.joiners.size.with_noun("member joins", "members join")}
      lines={member_lines(@preview.joiners, update.after.columns)}
      columns={columns_of([("cells", "Cells")])}
    />
    <ChangeList
      title={@preview.leavers.size.with_noun("member leaves", "members leave")}
      lines={member_lines(@preview.leavers, desk.mailing.columns)}
      columns={columns_of([("cells", "Cells"), ("letter", "Letter")])}
    />
    <ChangeList
      title={@staying_out.with_noun("removed member stays out", "removed members stay out")}
      lines={table_lines(update.returners, roster)}
      columns={columns_of([("cells", "Cells"), ("back", "Bring back")], number: "Table’s row")}
    >
      view control(line) {
        <input
          type="checkbox"
          aria-label="Bring back row {line.row}"
          checked={@brought_back.has(Size(line.row - 1))}
          on.change={bring_back(Size(line.row - 1), checked)}
        />
      }
    </ChangeList>
    <ColumnNames kind="new" names={@preview.new_columns}/>
    <ColumnNames kind="missing" names={@preview.missing_columns}/>
    <ChangeList
      title={@preview.changed.size.with_noun("cell changes", "cells change")}
      lines={cell_lines(@preview.changed)}
      columns={columns_of([("column", "Column"), ("was", "Old words"), ("now", "New words")])}
    />
    <ChangeList
      title={@preview.kept.size.with_noun("edit is kept", "edits are kept")}
      lines={cell_lines(@preview.kept)}
      columns={columns_of([("column", "Column"), ("was", "Your words"), ("said", "The table’s")])}
    />
    <ChangeList
      title={@preview.overwritten.size.with_noun("edit is overwritten", "edits are overwritten")}
      lines={cell_lines(@preview.overwritten)}
      columns={columns_of([("column", "Column"), ("was", "Your words"), ("now", "New words")])}
    />
    if not @preview.adopted.is_empty() {
      <ChangeList
        title="{@preview.adopted.size.with_noun("edit is", "edits are")} now in the table too"
        lines={cell_lines(@preview.adopted)}
        columns={columns_of([("column", "Column"), ("now", "Words")])}
      />
    }
    <ChangeList
      title={withdrawn_title(@preview.withdrawn)}
      lines={member_lines(@preview.withdrawn, desk.mailing.columns)}
      columns={columns_of([("letter", "Letter")])}
    />
  </div>
}

view ColumnNames(kind: Str, names: [Text]) {
  <p class="count" class.none={names.is_empty()}>
    {names.size.with_noun("column is {kind}", "columns are {kind}")}
    if not names.is_empty() { ": " <span>{names.join(", ")}</span> }
  </p>
}

view Nothing(_: Line) {}

view ChangeList(title: Str, lines: List<Line>, columns: [Column], control: view(Line) = Nothing) {
  live table = data_table.table(lines, line => "{line.row} {line.column}", columns)

  if lines.is_empty() {
    <p class="count none">{title}</p>
  } else {
    <details open={lines.size <= few}>
      <summary class="count">{title}</summary>
      <data_table.Table table={@table} label={title}>
        view cell(line, field) {
          text = if field == "back" { "" } else { @table.cell_text(line, field) }
          if field == "back" {
            control(line)
          } else if field is "was" | "now" | "said" and not has_ink(text) {
            <i class="muted">"(empty)"</i>
          } else {
            <bdi>{text}</bdi>
          }
        }
      </data_table.Table>
      if lines.size > few { <data_table.Footer table={@table} label={title}/> }
    </details>
  }
}
