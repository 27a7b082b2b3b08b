// Reads a member table that was pasted from a spreadsheet or saved as CSV, and writes one back.
import csv
import unicode
import ./cells { cell_at, has_ink, with_plain_breaks }

// Every row has a cell for each column.
pub data Roster { columns: List<Text>, rows: List<List<Text>> }

pub type RosterError =
  | no_members
  | bad_quotes(line: Size)
  | run_together(line: Size)
  | too_many_cells(line: Size)

pub fn RosterError.message(self) -> Text {
  match self {
    :no_members => "There should be a row of column names, and at least one member under it."
    :bad_quotes(line) => "Line {line} can’t be read. Look there for a quotation mark out of place."
    :run_together(line) =>
      "Line {line} has cells that run together. Look there for a ditto mark, or a tab in a cell."
    :too_many_cells(line) =>
      "Line {line} has more cells than there are column names. A comma may have split one in two."
  }
}

pub fn parse(text: Str) -> Roster fails RosterError {
  claim if succeeds {
    every row in result.rows { row.size == result.columns.size }
  }

  separator = if has_tabs_between_headings(text) { '\t' } else { csv.guess_separator(text) }
  lines = filled_lines(text, separator) catch error { fail RosterError.bad_quotes(error.line) }
  if separator == '\t' and first_run_together(lines) is some(number) {
    fail RosterError.run_together(number)
  }

  if lines.size < 2 { fail RosterError.no_members }
  columns = column_names(lines[0].cells.map(cell => tidied(cell)))
  var rows = List<List<Text>>()
  narrowest = lines[1..].map(line => line.cells.size).min() else panic("there's a member")
  for line in lines[1..] {
    // A split cell pushes the others under the wrong names, even if the last of them is empty. So
    // spare cells are only dropped if every row ends in the same empty ones.
    if line.cells.size > columns.size
        and (line.cells.size > narrowest or line.cells[columns.size..].any(cell => has_ink(cell))) {
      fail RosterError.too_many_cells(line.number)
    }

    rows.push(List.filled_by(columns.size, at => tidied(cell_at(line.cells, at))))
  }

  Roster { columns, rows }
}

fn tidied(cell: Str) -> Text { csv.unescape_formula(unicode.trim(cell)) }

data Line { number: Size, cells: List<Text> }

// A spreadsheet copies its cells with tabs between them, and doesn't quote their commas, which may
// outnumber the tabs.
fn has_tabs_between_headings(text: Str) -> Bool {
  var headings = "", quotes = 0
  for line in text.split_in(ascii_set("\r\n")) {
    headings.add(line)
    quotes += line.bytes.count(byte => byte == '"')

    // A quoted heading can run over several lines.
    if has_ink(line) and quotes % 2 == 0 { break }
  }

  headings.trim_end().has('\t')
}

fn filled_lines(text: Str, separator: csv.Separator) -> List<Line> {
  leniency = csv.Leniency { quotes: :allow_stray, trim_around_quotes: true }
  repaired = csv.repair(text, separator, leniency)
  var reader = csv.reader(repaired, separator), lines = List<Line>()
  while reader.next() {
    if not reader.row.any(cell => has_ink(cell)) { continue }
    lines.push(Line { number: reader.line, cells: reader.row.map(cell => with_plain_breaks(cell)) })
  }

  lines
}

// In a pasted table, two stray quotes look like one quoted cell, which takes in all between them.
// That's a tab, or else just a line's end, which joins two rows into one that's too wide.
fn first_run_together(lines: [Line]) -> Size? {
  headings = try lines.first()
  if headings.cells.any(cell => cell.has('\n'))
      and lines[1..].any(line => line.cells.size < headings.cells.size) {
    return headings.number
  }

  lines.first_where(line => line.cells.any(cell => cell.has('\t')))?.number
}

// Gives each column a name of its own, which can be written between braces.
fn column_names(headings: [Text]) -> List<Text> {
  var names = List<Text>(), taken = Set<Text>()
  for at, heading in headings {
    plain = unicode.words(heading.split_in(ascii_set(`{}|:`)).join(" ")).join(" ")
    stem = if has_ink(plain) { plain } else { "Column {at + 1}" }
    var name = stem, count = 1
    while not taken.add(unicode.name_key(name)) {
      count += 1
      name = "{stem} {count}"
    }

    names.push(name)
  }

  names
}

// The first character tells Excel that the file is UTF-8.
pub fn Roster.to_csv(self) -> Text {
  var writer = csv.Writer.for_people(',')
  writer.write_row(@columns)
  for row in @rows { writer.write_row(row) }

  "\u{feff}{writer.take_text()}"
}
