// Whole merges, from pasted text and typed passages to the printed words, against a plain model.
// The model knows what each cell means from the table below, and calls none of the real code.
import ./conditions { Condition, Joiner, Rule, Test }
import ./fixtures { passage }
import ./mailings { Mailing }
import ./pile { letters_to_print }
import ./reviews { Review }
import ./rosters
import ./templates { Blank }

// Cells with the same meaning are alike, and `tenths` is a number's value.
table Cell  | typed: Str | meaning: Str | tenths: Int? {
  empty     | ""         | ""           | none
  invisible | "\u{200b}" | ""           | none
  broken    | "#REF!"    | ""           | none
  word      | "Cox"      | "cox"        | none
  shouted   | "COX"      | "cox"        | none
  longer    | "coxswain" | "coxswain"   | none
  zero      | "0"        | "0"          | 0
  no_money  | "£0.00"    | "0"          | 0
  one       | "1"        | "1"          | 10
  fraction  | "1.5"      | "1.5"        | 15
  negative  | "-1"       | "-1"         | -10
  thousands | "1,200"    | "1200"       | 12000
  code      | "1E0"      | "1e0"        | none
  comma     | "0,00"     | "0,00"       | none
  euros     | "€1.000"   | "€1.000"     | none
}

type Column = left | right
type Part = words | blank(Column) | fallback(Column) | plural(Column)
type Limit = Cell where it is not :empty | :invisible | :broken
data Row { left: Cell, right: Cell }
data Check { column: Column, test: Test, limit: Limit }

type Parts = List<Part> where it.size <= 3

// A blank by itself is a case of its own, so that it's drawn often.
type Line = mixed(Parts) | spaced(Column)

data Draft { lines: List<Line>, checks: List<Check>, joiner: Joiner }
  where lines.size <= 3 and checks.size <= 2

type Drafts = List<Draft> where it.size <= 3

// The words, and a name for the way that they came out.
data Reading { words: Text, way: Text }

fn Row.cell(self, column: Column) -> Cell {
  if column == :left { @left } else { @right }
}

fn Part.typed(self) -> Text {
  match self {
    :words => "and"
    :blank(column) => "\{{column.name}}"
    :fallback(column) => "\{{column.name} | friend}"
    :plural(column) => "\{ {column.name}: a boat / # boats }"
  }
}

fn Part.reading(self, row: Row) -> Reading? {
  :blank(column) | :fallback(column) | :plural(column) = self
    else return Reading { words: "and", way: "" }
  cell = row.cell(column)
  match (self, cell) {
    (:fallback(_), :empty | :invisible) => Reading { words: "friend", way: "fallback" }
    (_, :empty | :invisible | :broken) => none
    (:plural(_), _) if cell.tenths is none => none
    (:plural(_), :one) => Reading { words: "a boat", way: "one" }
    (:plural(_), :zero | :no_money) => Reading { words: "{cell.typed} boats", way: "zero" }
    (:plural(_), _) => Reading { words: "{cell.typed} boats", way: "many" }
    else => Reading { words: cell.typed, way: "" }
  }
}

fn Line.parts(self) -> List<Part> {
  match self {
    :mixed(parts) => parts
    :spaced(column) => [:blank(column)]
  }
}

fn Line.written(self, words: [Text]) -> Text {
  if self is :spaced(_) { "  {words.join(" ")} " } else { words.join(" ") }
}

fn Line.is_left_out(self, row: Row, optional: [Column]) -> Bool {
  @parts() is [:blank(column)] and optional.has(column) and row.cell(column) is :empty | :invisible
}

// The words are empty if there's nothing to print.
fn Draft.reading(self, row: Row, optional: [Column]) -> Reading? {
  var texts = List<Text>(), ways = List<Text>()
  for line in @lines {
    if line.is_left_out(row, optional) {
      ways.push("left out")
      continue
    }

    parts = line.parts().filter_map(part => part.reading(row))
    if parts.size < line.parts().size { return none }
    texts.push(line.written(parts.map(it => it.words)))
    ways.push(parts.map(it => it.way).join(","))
  }

  Reading { words: texts.join("\n").trim(), way: ways.join("/") }
}

fn Check.holds(self, row: Row) -> Bool? {
  cell = row.cell(@column)
  if cell == :broken { return none }
  match @test {
    :equals | :differs if cell is :comma | :euros and @limit.tenths is not none => none
    :equals => cell.meaning == @limit.meaning
    :differs => cell.meaning != @limit.meaning
    :contains => cell.typed.lower_ascii().contains(@limit.typed.lower_ascii())
    :filled => cell.meaning != ""
    :empty => cell.meaning == ""
    :above => (try cell.tenths) > (try @limit.tenths)
    :at_least => (try cell.tenths) >= (try @limit.tenths)
    :below => (try cell.tenths) < (try @limit.tenths)
    :at_most => (try cell.tenths) <= (try @limit.tenths)
  }
}

fn Draft.applies(self, row: Row) -> Bool? {
  answers = @checks.map(it => it.holds(row))
  if answers.is_empty() or (@joiner == :any_of and answers.has(true)) { return true }
  if @joiner == :all_of and answers.has(false) { return false }
  if answers.has(none) { none } else { @joiner == :all_of }
}

// A reading for each paragraph, or none if the row needs repair.
fn model_letter(drafts: [Draft], row: Row, optional: [Column]) -> List<Reading>? {
  var paragraphs = List<Reading>()
  for at, draft in drafts {
    reading = draft.reading(row, optional)
    if reading?.words == "" or not (try draft.applies(row)) { continue }
    Reading { words, way } = try reading
    paragraphs.push(Reading { words, way: "{at}: {way}" })
  }

  if paragraphs.is_empty() { none } else { paragraphs }
}

fn real_mailing(drafts: [Draft], rows: [Row], optional: [Column]) -> Mailing {
  var mailing = Mailing(List.filled_by(drafts.size, at => {
    draft = drafts[at]
    rules = draft.checks.map(it => Rule {
      blank: Blank(it.column.name),
      test: it.test,
      value: it.limit.typed,
    })

    source = draft.lines.map(line => line.written(line.parts().map(it => it.typed()))).join("\n")
    passage(at + 1, source, only: Condition { rules, joiner: draft.joiner })
  }))

  for column in optional { mailing.set_optional(Blank(column.name.upper_ascii()), true) }

  lines = rows.map(row => "{row.right.typed}\tmember\t {row.left.typed} ")
  roster = rosters.parse("Right\tKind\tLEFT\n{lines.join("\n")}")
  mailing.replace_table(roster.columns, roster.rows)
  mailing
}

test "a merge prints what the model does, and only wordings that were read" (
  drafts: Drafts,
  is_left_optional: Bool,
  is_right_optional: Bool,
) {
  optional = Column.all.filter(it => if it == :left { is_left_optional } else { is_right_optional })
  rows = Cell.all.flat_map(left => Cell.all.map(right => Row { left, right }))
  expected = rows.map(row => model_letter(drafts, row, optional))
  var mailing = real_mailing(drafts, rows, optional)
  review = Review(mailing)
  expect review.entries.map(it => it.status == :held) == expected.map(letter => letter is none)

  complete = expected.filter_map(letter => letter)
  var ways_read = Set<Text>()
  for at in review.to_read {
    for paragraph in expected[at] else panic("a letter to repair was asked for") {
      ways_read.add(paragraph.way)
    }

    mailing.approve(at)
    cleared = complete.filter(letter => letter.all(it => ways_read.has(it.way)))
    expect letters_to_print(mailing).map(letter => letter.paragraphs.map(it => it.finished_text()))
      == cleared.map(letter => letter.map(it => some(it.words)))
  }

  expect letters_to_print(mailing).size == complete.size
}
