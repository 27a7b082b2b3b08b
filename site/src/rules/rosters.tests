test "tabs, commas and semicolons all separate cells" {
  text = each("Name\tTown\r\nAda \tEly\r\n", "Name,Town\n\n,\nAda, Ely", "Name;Town\rAda;Ely")
  expect parse(text) == Roster { columns: ["Name", "Town"], rows: [["Ada", "Ely"]] }
}

test "a quoted cell keeps its commas and lines, and a short row is filled out" {
  expect parse("Name,Address\nAda,\"1 High St,\nEly\"\nBo").rows
    == [["Ada", "1 High St,\nEly"], ["Bo", ""]]
}

test "an empty cell before a quoted one keeps its place" {
  expect parse("A\tB\tC\n\t\t\"x\ny\"").rows == [["", "", "x\ny"]]
}

test "every column gets a name that works as a blank" {
  expect parse("Name,name,,Paid: \{y|n},Name 2\n1,2,3,4,5").columns
    == ["Name", "name 2", "Column 3", "Paid y n", "Name 2 2"]
}

test "a table that can't be trusted is refused, with its line" {
  expect parse(each("", "Name,Town\n")) fails RosterError.no_members
  expect parse("Name,Town\n\nLee, Jr,Ely") fails RosterError.too_many_cells(3)
  expect parse("Name,Town\n\"Ada,Ely") fails RosterError.bad_quotes(2)
}

test "a downloaded table reads back the same" {
  roster = Roster { columns: ["Name", "Note"], rows: [["Zoë, \"Z\"", "=1+1"], ["Bo", "a\nb"]] }
  expect parse(roster.to_csv()) == roster
}

test "no text makes the reader panic" (text: Text) {
  _ = parse(text) catch _ { return }
}

test "a pasted table is split at its tabs, however many commas it has" {
  expect parse("Name\tStreet, town, postcode\nAda\t1 High St, Ely, CB7") == Roster {
    columns: ["Name", "Street, town, postcode"],
    rows: [["Ada", "1 High St, Ely, CB7"]],
  }
}

test "a stray tab in a CSV file doesn't split it" {
  text = each("Name,Town\t\nAda,Ely", "Name,Town\nAda,\tEly")
  expect parse(text) == Roster { columns: ["Name", "Town"], rows: [["Ada", "Ely"]] }
}

// What a cell holds, and how a spreadsheet puts it on the clipboard.
table Copied | held: Text   | pasted: Text {
  empty      | ""           | ""
  word       | "Ely"        | "Ely"
  commas     | "a, b, c, d" | "a, b, c, d"
  semicolons | "a; b; c; d" | "a; b; c; d"
  amount     | "£1,200"     | "£1,200"
  inches     | `12'6"`      | `12'6"`
  nickname   | `"Skip" Lee` | `"Skip" Lee`
  ditto      | `"`          | `"`
  unclosed   | `"Swift`     | `"Swift`
  two_lines  | "a,\n\"b\""  | "\"a,\n\"\"b\"\"\""
}

type CopiedRows = List<(Copied, Copied)> where 2 <= it.size <= 5

// The middle column keeps a row from being empty.
fn clipboard(rows: [(Copied, Copied)]) -> Text {
  rows.map(((left, right)) => "{left.pasted}\tx\t{right.pasted}\r\n").join("")
}

test "every pasted cell reaches its own member and column" (drawn: CopiedRows) {
  has_stray_quote = drawn.any(((left, right)) => [left, right].any(it => it is :ditto | :unclosed))

  // If stray quotes joined all the rows in pairs, the text would be that of a good, wider table.
  var rows: List<(Copied, Copied)> = drawn
  if has_stray_quote { rows.push((:word, :word)) }

  roster = parse(clipboard(rows)) catch _ {
    expect has_stray_quote
    return
  }

  expect roster.rows.map(row => row.join("|"))
    == rows[1..].map(((left, right)) => "{left.held}|x|{right.held}")
}

test "two ditto marks don't swallow the member between them" {
  expect parse(
    "Name\tTown\tFee\nAda\tEly\t5\nBo\t\"\t6\nCy\t\"\t7\nDi\tEly\t8"
  ) fails RosterError.run_together(3)
}

test "an unclosed quote in a pasted heading doesn't get the table split some other way" {
  expect parse("a; b; c\t\"Boat\n\"Skip\" Lee\tSwift") fails RosterError.bad_quotes(_)
}

test "a stray quote in the last heading doesn't turn the first member into more headings" {
  expect parse("Boat\t\"Name\n12'6\"\tAda\nSwift\tBo") fails RosterError.run_together(1)
}

test "a comma that splits a cell is noticed when the row's last cell is empty" {
  expect parse("Name,Fee,Note\nAda,£1,200,\nBo,£5,") fails RosterError.too_many_cells(2)
}

type CellsAfter = List<Bool> where it.size <= 4

// Some programs end every row in a comma, with or without one after the headings.
test "a table is refused just when a comma has split a cell in one of its rows" (
  filled: CellsAfter,
) {
  (heading_end, row_end) = each(("", ""), ("", ","), (",", ","))
  rest = filled.map(is_filled => if is_filled { ",x" } else { "," }).join("")
  start = "Name,Fee{",More".repeat(filled.size)}{heading_end}\nAda,£5{rest}{row_end}\n"
  expect parse("{start}Bo,\"£1,200\"{rest}{row_end}").rows.map(row => row[1]) == ["£5", "£1,200"]
  expect parse("{start}Bo,£1,200{rest}{row_end}") fails RosterError.too_many_cells(3)
}
