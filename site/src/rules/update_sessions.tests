// Random sessions of editing, removing, printing and updating, against a plain model of the rules
// in README.md. There are few words to choose from, so that rows often match, clash and change
// back.
import json
import random
import ./fixtures { approve_all, lines_of, mailing_of, passage }
import ./mailings { Mailing }
import ./pile { letters_to_print, letters_to_send }
import ./previews { Cell, Preview }
import ./rosters { Roster }
import ./updates { Choices, Update }

const vocabulary: List<(Text, List<Text>)> = [
  ("No", ["1", "2", "3", "4", "5", "6", "02", ""]),
  ("Name", ["Ada", "ADA", "Bo", "Beau", "Cy", "Di", ""]),
  ("Town", ["Ely", "Rye", ""]),
  ("Phone", ["555", ""]),
]

type Row = Map<Text, Text>

data Person {
  number: Int,
  cells: Row,
  said: Row,
  is_approved: Bool = false,
  last_sent: Text? = none,
}

data Model {
  columns: List<Text>,
  people: List<Person> = [],
  removed: List<Person> = [],
  numbers_given: Int = 0,
}

fn cell(row: Row, column: Str) -> Text { row.get(column) else "" }

// This is none if the letter needs repair.
fn letter(person: Person) -> Text? {
  (name, town) = (cell(person.cells, "Name"), cell(person.cells, "Town"))
  if name == "" { none } else { "{name} of {if town == "" { "nowhere" } else { town }}" }
}

fn alike(one: Row, other: Row, columns: [Text]) -> Bool {
  columns.all(
    it => cell(one, it).lower_ascii().trim_prefix("0")
      == cell(other, it).lower_ascii().trim_prefix("0")
  )
}

fn fits(row: Row, person: Person, columns: [Text]) -> Bool {
  alike(row, person.cells, columns) or alike(row, person.said, columns)
}

fn Model.join(edit self, row: Row) {
  @numbers_given += 1
  @people.push(Person { number: @numbers_given, cells: row, said: row })
}

fn Model.refuses(self, rows: [Row], on: [Text]) -> Bool {
  rows.any(row => on.all(column => cell(row, column) == ""))
    or rows.any(row => rows.count(other => alike(row, other, on)) > 1)
    or rows.any(row => @people.count(person => fits(row, person, on)) > 1)
    or @people.any(person => rows.count(row => fits(row, person, on)) > 1)
}

// Returns a line for each thing that should have been shown.
fn Model.update(edit self, columns: [Text], rows: [Row], choices: Choices) -> List<Text> {
  (on, earlier) = (choices.columns, copy @people)
  var news = List<Text>()
  @people = []
  for was in earlier {
    var now = was
    if rows.first_where(row => fits(row, was, on)) is some(row) {
      for column, words in row {
        (mine, last) = (cell(was.cells, column), cell(was.said, column))
        place = "{was.number} {column}"
        if words == last {
          if mine != last { news.push("kept {place} {mine}>{mine}") }
          continue
        }

        if mine != last {
          news.push(
            "{if mine == words { "adopted" } else { "overwritten" }} {place} {mine}>{words}"
          )
        }

        if mine != words and @columns.has(column) { news.push("changed {place} {mine}>{words}") }
        now.cells[column] = words
        now.said[column] = words
      }
    } else if not choices.keeps_absent {
      news.push("leaves {was.number}")
      continue
    }

    if was.is_approved and letter(now) != letter(was) {
      now.is_approved = false
      news.push("withdrawn {was.number} {was.last_sent == letter(was)}")
    }

    @people.push(now)
  }

  var back = List<Row>(), out = List<Row>()
  for at, row in rows {
    if earlier.any(person => fits(row, person, on)) { continue }
    if @removed.any(person => fits(row, person, on)) {
      news.push("returns {at}")
      if not choices.brought_back.has(at) {
        out.push(row)
        continue
      }

      back.push(row)
    }

    @join(row)
    news.push("joins {@numbers_given}")
  }

  @removed.retain(it => out.any(row => fits(row, it, on)) or not back.any(row => fits(row, it, on)))
  news += @columns.filter(it => not columns.has(it)).map(it => "missing {it}")
  added = columns.filter(it => not @columns.has(it))
  @columns += added
  news + added.map(it => "new {it}")
}

fn told(what: Str, cells: [Cell], columns: [Text]) -> List<Text> {
  cells.map(it => "{what} {it.member} {columns[it.column]} {it.was}>{it.now}")
}

fn shown(before: Mailing, update: Update) -> List<Text> {
  preview = Preview(before, update)
  preview.joiners.map(it => "joins {it.id}")
    + preview.leavers.map(it => "leaves {it.id}")
    + update.returners.map(row => "returns {row}")
    + preview.new_columns.map(it => "new {it}")
    + preview.missing_columns.map(it => "missing {it}")
    + told("changed", preview.changed, before.columns)
    + told("kept", preview.kept, before.columns)
    + told("overwritten", preview.overwritten, before.columns)
    + told("adopted", preview.adopted, before.columns)
    + preview.withdrawn.map(it => "withdrawn {it.id} {it.stage == :printed}")
}

fn word_for(column: Str, edit dice: random.Rng) -> Text {
  words = (vocabulary.first_where(it => it.0 == column) else panic("no such column")).1
  words[dice.below(words.size)]
}

// Most rows are someone's, as they stand or as they came, with a cell or two changed.
fn drawn_rows(model: Model, columns: [Text], edit dice: random.Rng) -> List<Row> {
  var rows = List<Row>()
  for person in model.people + model.removed {
    if dice.below(4) > 0 {
      rows.push(if dice.below(3) == 0 { person.cells } else { person.said })
    }
  }

  if rows.is_empty() or dice.below(2) == 0 { rows.push(Row()) }
  dice.shuffle(edit rows)
  for edit row in rows {
    row.retain((column, _) => columns.has(column))
    for column in columns {
      if not row.has(column) or dice.below(8) == 0 { row[column] = word_for(column, edit dice) }
    }
  }

  rows
}

fn try_update(edit mailing: Mailing, edit model: Model, edit dice: random.Rng) {
  var columns = vocabulary.map(it => it.0)
  dice.shuffle(edit columns)
  columns.truncate(3 + dice.below(2))
  rows = drawn_rows(model, columns, edit dice)
  roster = Roster { columns, rows: rows.map(row => columns.map(column => cell(row, column))) }
  shared = model.columns.filter(it => columns.has(it))
  choices = Choices {
    columns: shared[..min(shared.size, 1 + dice.below(2))],
    keeps_absent: dice.below(3) == 0,
    brought_back: [dice.below(4), dice.below(4)],
  }

  is_refused = model.refuses(rows, choices.columns)
  update = Update(mailing, roster, choices) catch _ {
    expect is_refused
    return
  }

  expect not is_refused
  news = model.update(columns, rows, choices)
  expect shown(mailing, update).sorted() == news.sorted()
  expect Preview(mailing, update).changes_nothing
    == news.all(it => ["kept", "missing", "returns"].has(it.cut(' ').0))
  mailing = update.after

  // A kept edit and a newly spelled cell can together be like another row, which is then refused.
  if model.refuses(rows, choices.columns) { return }
  again = Update(mailing, roster, choices)
  expect again.after == mailing and Preview(mailing, again).changes_nothing
}

fn play(edit mailing: Mailing, edit model: Model, edit dice: random.Rng) {
  at = dice.below(max(1, model.people.size))
  match dice.below(10) {
    0..=1 if at < model.people.size => {
      column = model.columns[dice.below(model.columns.size)]
      edit person = model.people[at]
      before = letter(person)
      person.cells[column] = word_for(column, edit dice)
      if letter(person) != before { person.is_approved = false }
      mailing.edit_member(at, model.columns.map(it => cell(person.cells, it)))
    }
    2 if at < model.people.size => {
      model.removed.push(model.people.remove(at))
      mailing.remove_member(at)
    }
    3..=4 => approve_in_both(edit mailing, edit model, marks: dice.below(2) == 0)
    5 => mailing = json.decode<Mailing>(json.encode(mailing))
    else => try_update(edit mailing, edit model, edit dice)
  }
}

fn approve_in_both(edit mailing: Mailing, edit model: Model, marks: Bool = true) {
  approve_all(edit mailing)
  if marks { mailing.mark_printed(letters_to_send(mailing)) }
  for edit person in model.people {
    person.is_approved = letter(person) is not none
    if marks and person.is_approved { person.last_sent = letter(person) }
  }
}

test "updates do what a plain model does, show just that, and do nothing the second time" (
  seed: u32,
) {
  set_time_limit(2m)
  lines: List<Str> = ["No,Name,Town", "1,Ada,Ely", "2,Bo,", "3,Cy,Rye"]
  var mailing = mailing_of([passage(1, `{Name} of {Town | nowhere}`)], lines)
  var model = Model { columns: mailing.columns }, dice = random.new(seed)
  for member in mailing.members {
    model.join(Map.of([0, 1, 2], at => (mailing.columns[at], member.cells[at])))
  }

  approve_in_both(edit mailing, edit model)
  for _ in 0..40 {
    play(edit mailing, edit model, edit dice)
    expect mailing.columns == model.columns
    expect mailing.members.map(it => (it.id, it.cells, it.is_approved())) == model.people.map(
      it => (it.number, model.columns.map(column => cell(it.cells, column)), it.is_approved)
    )
    expect letters_to_print(mailing).flat_map(lines_of)
      == model.people.filter(it => it.is_approved and it.last_sent != letter(it)).filter_map(letter)
  }
}
