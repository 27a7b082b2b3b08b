import ./fixtures { first_table, printed_four, roster_of }
import ./updates { Choices }

fn preview_of(lines: [Str], mailing: Mailing = printed_four()) -> Preview {
  Preview(mailing, Update(mailing, roster_of(lines), Choices { columns: ["No"] }))
}

fn told(cells: [Cell]) -> List<Text> {
  cells.map(it => "{it.member}/{it.column}: {it.was}>{it.now}")
}

test "the same table changes nothing, and keeps the edit" {
  preview = preview_of(first_table)
  expect preview.changes_nothing and told(preview.kept) == ["3/2: Wells>Wells"]
}

test "a new column's cells aren't counted as changed, and a missing column's edit isn't listed" {
  preview = preview_of(["No,Owed,Phone", "1,0,111", "2,£20,222", "3,£0.00,333", "4,0,444"])
  expect preview.new_columns == ["Phone"] and preview.missing_columns == ["Name", "Town"]
  expect told(preview.changed) == ["2/3: 0>£20", "3/3: 0>£0.00"] and preview.kept.is_empty()
  expect preview.withdrawn.map(it => (it.id, it.stage)) == [(2, :printed)]
}

test "an overwritten edit is a changed cell too" {
  preview = preview_of(["No,Town", "3,York"])
  expect told(preview.overwritten) == ["3/2: Wells>York"] and preview.changed == preview.overwritten
  expect preview.kept.is_empty() and preview.adopted.is_empty()
}

test "a table that says what an edit does is a change, though no cell's words are" {
  preview = preview_of(["No,Town", "1,Ely", "2,Bath", "3,Wells", "4,Ely"])
  expect told(preview.adopted) == ["3/2: Wells>Wells"] and not preview.changes_nothing
  expect preview.changed.is_empty() and preview.kept.is_empty() and preview.overwritten.is_empty()
}

test "leavers are listed only as leaving" {
  preview = preview_of(["No,Name", "1,Ada", "5,Ed"])
  expect preview.leavers.map(it => it.id) == [2, 3, 4] and preview.joiners.map(it => it.id) == [5]
  expect preview.withdrawn.is_empty() and preview.kept.is_empty()
}
