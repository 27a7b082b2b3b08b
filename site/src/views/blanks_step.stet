// Maps each blank in the letter to a column, or to words that are the same for everyone, and
// ticks those that are optional.
import fields
import extra/data_table
import ../desk
import ../rules/blanks
import ../rules/cells { has_ink }
import ../rules/mapping { Source }
import ../rules/templates { Blank }

pub data Row { name: Text, example: Text, empty_count: Int }
pub Row is fields.Fields

fn row_of(blank: Blank) -> Row {
  values = desk.mailing.members.map(it => desk.mailing.mapping.value(blank, it.cells) else "")
  Row {
    name: blank.name,
    example: values.first_where(value => has_ink(value)) else "",
    empty_count: values.count(value => not has_ink(value)),
  }
}

pub view BlanksStep() {
  live rows = blanks.in_use(desk.mailing).map(row_of)
  live columns = [
    data_table.column("name", "Blank"),
    data_table.column("source", "Filled from", has_data: false),
    data_table.column("optional", "Optional", has_data: false),
    data_table.column("example", "Example", sortable: false, cell_class: "wrap"),
    data_table.column("empty_count", "Empty rows"),
  ]
  live table = data_table.table(@rows, row => row.name, @columns, is_paged: false)

  <section class="step">
    <h2>"Blanks"</h2>
    <p class="muted">
      "A blank takes the column of its own name. Point it at another, or give everyone the same words."
    </p>
    <p class="muted">
      "Where an optional blank has a line to itself and its cell is empty, that line is left out."
    </p>
    <div class="card">
      <data_table.Table
        table={@table}
        label="Blanks"
        empty="Write a name in braces in any passage, and it appears here."
      >
        view cell(row, field) {
          match field {
            "name" => <mark class.gap={desk.mailing.mapping.source(Blank(row.name)) is none}>
              {row.name}
            </mark>
            "source" => <SourceFields blank={Blank(row.name)}/>
            "optional" => <OptionalBox blank={Blank(row.name)}/>
            else => <span class="fact">{@table.cell_text(row, field)}</span>
          }
        }
      </data_table.Table>
    </div>
  </section>
}

fn map_blank(blank: Blank, source: Source) { _ = desk.change(it => it.map_blank(blank, source)) }

view SourceFields(blank: Blank) {
  live source = desk.mailing.mapping.source(blank)
  live choice = match @source {
    none => ""
    some(:column(at)) => "{at}"
    some(:fixed(_)) => "fixed"
  }

  fn choose(option: Str) {
    map_blank(blank, if option.to_int() is some(at) { :column(at) } else { :fixed("") })
  }

  <div class="source">
    <select aria-label="Source of {blank.name}" value={@choice} on.change={choose(value)}>
      <option value="" disabled>"Choose a column…"</option>
      for at, column in desk.mailing.columns key at { <option value="{at}">{column}</option> }
      <option value="fixed">"The same for everyone"</option>
    </select>
    if desk.text_in(:words_for(blank)) is some(words) {
      <input
        aria-label="Words for {blank.name}"
        value={words}
        on.input={desk.hold_typing(:words_for(blank), value)}
        on.change={desk.leave_field()}
        on.blur={desk.leave_field()}
      />
    }
  </div>
}

view OptionalBox(blank: Blank) {
  <input
    type="checkbox"
    aria-label="Optional: {blank.name}"
    checked={desk.mailing.mapping.is_optional(blank)}
    on.change={_ = desk.change(it => it.set_optional(blank, checked))}
  />
}
