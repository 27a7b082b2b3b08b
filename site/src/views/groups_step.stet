// Which passages each group of recipients gets.
import fields
import extra/data_table { Column }
import ../attention
import ../desk
import ../rules/groups { Group }
import ../rules/letters { Passage }

// `member` and `name` are those of the letter that stands for the group.
pub data Row { size: Int, passages: List<Int>, member: Int, name: Text, is_sample: Bool }
pub Row is fields.Fields

fn row_of(group: Group) -> Row {
  sample = desk.review.samples.first_where(at => group.members.has(at))
  entry = desk.review.entries[sample else group.members[0]]
  Row {
    size: group.members.size,
    passages: group.passages,
    member: entry.id,
    name: entry.name,
    is_sample: sample is not none,
  }
}

// A passage that everyone gets doesn't tell the groups apart, so it has no column.
fn columns_for(passages: [Passage], all_groups: [Group]) -> List<Column> {
  var columns: List<Column> = [
    data_table.column("name", "Letters like the one to"),
    data_table.column("size", "Members"),
  ]
  for passage in passages {
    if all_groups.all(group => group.passages.has(passage.id)) { continue }
    columns.push(data_table.column("{passage.id}", passage.name(), has_data: false))
  }

  columns
}

pub view GroupsStep() {
  live rows = desk.review.groups.map(row_of)
  live largest = @rows.first()?.size else 1
  live columns = columns_for(desk.mailing.passages, desk.review.groups)
  live table = data_table.table(@rows, row => "{row.member}", @columns, default_sort: "-size")

  <section class="step">
    <h2>{@rows.size.with_noun("group", "groups")}</h2>
    <p class="muted">
      "Members are grouped by the passages that they get. Glance at the smallest groups: a mistyped cell often lands someone in a group of their own."
    </p>
    <div class="card stack">
      <data_table.Table
        table={@table}
        label="Groups"
        cards={false}
        empty="There are no members yet."
      >
        view cell(row, field) {
          if field.to_int() is some(passage) {
            has_it = row.passages.has(passage)
            <span class="dot" class.lit={has_it}>
              <span class="sr-only">
                if has_it { "yes" } else { "no" }
              </span>
            </span>
          } else if field == "size" {
            <span class="share">
              "{row.size.with_commas()}"
              <span class="bar"><span style.width="{100 * row.size / @largest}%"></span></span>
            </span>
          } else {
            <button class="link" on.click={attention.read_letter(row.member)}>{row.name}</button>
            if row.is_sample { " "<span class="badge primary">"sample"</span> }
          }
        }
      </data_table.Table>
      <data_table.Footer table={@table}/>
    </div>
  </section>
}
