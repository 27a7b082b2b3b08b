// Random sessions of editing and approving, checked by what each letter says.
import json
import ./conditions { Condition }
import ./fixtures { approve_all, cells_of, lines_of, mailing_of, passage, when }
import ./letters { Wording }
import ./mailings { Mailing }
import ./pile { letters_to_print }
import ./reviews { Review }
import ./templates { Blank, Template }

type Pick = Int where 0 <= it < 12

type Move =
  | approve(member: Pick)
  | edit_passage(passage: Pick, source: Pick, condition: Pick)
  | add_passage(place: Pick)
  | remove_passage(passage: Pick)
  | move_passage(from: Pick, to: Pick)
  | edit_member(member: Pick, row: Pick)
  | map_name(column: Pick)
  | set_optional(is_name: Bool, is_optional: Bool)

const sources: List<Text> = [
  `{Name}`,
  `{Name | friend}`,
  `{Boats: one / #}`,
  "plain",
  `{Role | nobody} {Boats: a / b}`,
  `{oops`,
  "to\n\{Name}\n\{role}",
]

const audiences: List<Condition> = [
  Condition {},
  when("Boats", :above, "0"),
  when("Role", :filled),
  when("Name", :equals, "Ada"),
]

const rows: List<Str> = ["Ada,0,", "Bo,1,cox", "Cy,2,", ",2,coach", "Eve,two,", "Flo,0,bar"]

// Each passage starts with its id, so that a letter's text shows which passages it has.
fn numbered(id: Int, source: Int) -> Text { "{id}: {sources[source % sources.size]}" }

fn texts(mailing: Mailing) -> List<List<Text>> {
  mailing.members.map(it => lines_of(mailing.letter(it)))
}

// Two wordings can have the same text, as a plural's zero and many do if it has no #.
fn readings(mailing: Mailing) -> List<(List<Text>, List<Wording>)> {
  mailing.members.map(it => (lines_of(mailing.letter(it)), mailing.letter(it).wordings()))
}

fn play(edit mailing: Mailing, move: Move) {
  count = mailing.passages.size
  match move {
    :approve(member) => mailing.approve(member % rows.size)
    :edit_passage(at, source, condition) => {
      template = Template(numbered(mailing.passages[at % count].id, source))
      mailing.edit_passage(at % count, template, audiences[condition % audiences.size])
    }
    :add_passage(at) => mailing.add_passage(at % (count + 1))
    :remove_passage(at) => if count > 1 { mailing.remove_passage(at % count) }
    :move_passage(from, to) => mailing.move_passage(from % count, to % count)
    :edit_member(at, row) => mailing.edit_member(at % rows.size, cells_of(rows[row % rows.size]))
    :map_name(column) => mailing.map_blank(Blank("Name"), :column(column % 3))
    :set_optional(is_name, is_optional) =>
      mailing.set_optional(Blank(if is_name { "Name" } else { "Role" }), is_optional)
  }
}

fn approved_start() -> Mailing {
  passages = List.filled_by(4, at => passage(at + 1, numbered(at + 1, at + 1), only: audiences[at]))
  var mailing = mailing_of(passages, ["Name,Boats,Role"] + rows)
  approve_all(edit mailing)
  mailing
}

fn after(moves: [Move]) -> Mailing {
  var mailing = approved_start()
  for move in moves { play(edit mailing, move) }

  mailing
}

test "a change to the order, a row or a tick withdraws approval from just the letters that read differently" (
  moves: List<Move>,
) {
  var mailing = approved_start()
  for move in moves {
    (members, before) = (copy mailing.members, readings(mailing))
    play(edit mailing, move)
    if move is :approve(_) | :edit_passage(_, _, _) | :map_name(_) { continue }
    for at, now in readings(mailing) {
      expect mailing.members[at].is_approved() == (members[at].is_approved() and now == before[at])
    }
  }
}

test "reading what the page asks for leaves nobody waiting" (moves: List<Move>) {
  var mailing = after(moves)
  approve_all(edit mailing)
  expect Review(mailing).count(:waiting) == 0
  whole =
    texts(mailing).filter(lines => not lines.is_empty() and not lines.join("").contains("___"))
  expect letters_to_print(mailing)
      .map(it => it.paragraphs.filter_map(paragraph => paragraph.finished_text()))
    == whole
}

test "every member is in one group, which has their passages" (moves: List<Move>) {
  mailing = after(moves)
  (groups, lines) = (Review(mailing).groups, texts(mailing))
  expect groups.flat_map(group => group.members).sorted() == [0, 1, 2, 3, 4, 5]
  for group in groups {
    for at in group.members {
      expect lines[at].filter_map(line => line.cut(':').0.to_int()) == group.passages
    }
  }
}

test "a mailing is saved whole" (moves: List<Move>) {
  mailing = after(moves)
  expect json.try_decode<Mailing>(json.encode(mailing)) == mailing
}
