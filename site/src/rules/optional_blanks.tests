// Lines that are left out, and what ticking does to approval and printing.
import json
import ./conditions { Condition }
import ./fixtures { addressed, approve_all, cells_of, lines_of, mailing_of, passage, stages, when }
import ./mailings { Mailing }
import ./pile { letters_to_send }
import ./reviews { Review }
import ./templates { Blank }

fn ticked(take mailing: Mailing, names: [Str] = ["Flat", "Village"]) -> Mailing {
  for name in names { mailing.set_optional(Blank(name), true) }

  mailing
}

// The member's paragraphs, or why their letter waits for repair.
fn outcome(mailing: Mailing, at: Size = 0) -> List<Text> {
  letter = mailing.letter(mailing.members[at])
  if letter.is_complete() { lines_of(letter) } else { letter.gaps().map(gap => gap.message()) }
}

// What a member gets after a greeting, once Flat is ticked.
fn flat_in(source: Str, cell: Str, only: Condition = Condition {}) -> List<Text> {
  passages = [passage(1, "Hi"), passage(2, source, only: only)]
  outcome(ticked(mailing_of(passages, ["Flat,Town", "{cell},Ely"]), names: ["FLAT"]))
}

test "an optional blank's line is left out just where its cell is empty" {
  source = "A\n \{flat}\t\n\{Town}"
  expect flat_in(source, each("", " ", "\u{a0}\u{200b}")) == ["Hi", "A\nEly"]
  expect flat_in(source, "0") == ["Hi", "A\n 0\t\nEly"]
  expect flat_in(source, "#REF!") == ["flat is a spreadsheet error"]
}

test "an optional blank that shares its line still holds the letter back" {
  line = each(`{Flat},`, `{Flat} {Town}`, `{Flat}{Flat}`, `{Flat: a flat / # flats}`)
  expect flat_in("\{Flat}\n{line}", "") == ["Flat is empty"]
}

test "an optional blank with no column waits for repair, and one with no words is left out" {
  var mailing = ticked(addressed(address: `{Name} / {County}`), names: ["County"])
  expect outcome(mailing) == ["County has no column"]
  mailing.map_blank(Blank("County"), :fixed(""))
  expect outcome(mailing) == ["Ada", "Dear Ada,"]
}

test "typed empty lines stay, unless they'd start or end the passage" {
  expect flat_in("A\n\n\{Flat}\n\nB", "") == ["Hi", "A\n\n\nB"]
  expect flat_in("\{Flat}\n\n  A \n\n\{Flat}", "") == ["Hi", "A"]
}

test "a passage with no line left isn't in the letter, whatever its condition" {
  only = each(Condition {}, when("Town", :above, "0"))
  expect flat_in("\{Flat}\n\n\{Flat}", "", only: only) == ["Hi"]
}

test "a letter with no passage left isn't printed as an empty page" {
  mailing = ticked(mailing_of([passage(1, `{Flat}`)], ["Name,Flat", "Bo,"]))
  expect Review(mailing).count(:held) == 1
}

test "each way of closing up a passage is read before it's approved" {
  var mailing = ticked(addressed())
  mailing.edit_member(3, cells_of("Di,Flat 9,4 Quay,,York"))
  expect Review(mailing).entries.map(it => it.letter.wordings()[0].label())
    == ["", "2 lines left out", "1 line left out", "1 line left out"]
  mailing.approve(0)
  mailing.approve(2)
  expect stages(mailing) == [:approved, :unapproved, :approved, :unapproved]
}

test "unticking withdraws just the closed-up letters, which don't print again once it's ticked" {
  var mailing = ticked(addressed())
  approve_all(edit mailing)
  mailing.mark_printed(letters_to_send(mailing))
  mailing.set_optional(Blank("village"), false)
  expect stages(mailing) == [:printed, :unapproved, :printed, :unapproved]
  expect outcome(mailing, at: 1) == ["Village is empty"]

  mailing.set_optional(Blank("Village"), true)
  expect stages(mailing) == [:printed, :unapproved, :printed, :unapproved]
  approve_all(edit mailing)
  expect stages(mailing) == [:printed, :printed, :printed, :unapproved]
}

test "a tick outlasts a table that lacks its column" {
  var mailing = ticked(addressed())
  mailing.replace_table(["Name"], [["Bo"]])
  mailing.replace_table(cells_of("Town,VILLAGE,Street,flat,Name"), [cells_of("Bath,,Quay,,Bo")])
  expect outcome(mailing) == ["Bo\nQuay\nBath", "Dear Bo,"]
}

test "ticks and the wordings that they make are saved" {
  var mailing = ticked(addressed())
  approve_all(edit mailing)
  expect json.try_decode<Mailing>(json.encode(mailing)) == mailing
}

test "an older save has nothing ticked, and keeps its approvals through a tick" {
  text = `{"columns":["Name","Flat"],"members":[{"id":1,"cells":["Ada","2"],"stage":"printed"},`
    + `{"id":2,"cells":["Bo",""],"stage":"unapproved"}],"passages":[{"id":1,"title":"",`
    + `"condition":{"rules":[],"joiner":"all_of"},"template":"{Name}\n{Flat}"}],`
    + `"mapping":{"sources":{"name":{"column":0},"flat":{"column":1}}},`
    + `"proofread":[{"passage":1,"turns":["plain","plain","plain"]}],"has_strict_numbers":true}`
  older = json.decode<Mailing>(text)
  expect outcome(older, at: 1) == ["Flat is empty"] and outcome(ticked(older), at: 1) == ["Bo"]
  expect stages(older) == [:printed, :unapproved] and ticked(older).members == older.members
}

// Lines of all sorts, of which the first four are a blank's own.
const lines: List<Text> = [
  `{Flat}`,
  " \{flat}\t",
  `{Village}`,
  "\u{a0}\{ Village }\r",
  "",
  "  ",
  "\u{a0}",
  " and ",
  `{Flat},`,
  `{Village | none}`,
  `{Name}`,
  `{Flat`,
]

type Pick = Int where 0 <= it < lines.size
type Picks = List<Pick> where it.size <= 6

fn written(picks: [Pick]) -> Mailing { addressed(address: picks.map(it => lines[it]).join("\n")) }

test "a letter reads just as if its passage had been written without the lines" (picks: Picks) {
  mailing = ticked(written(picks))
  for member in mailing.members {
    (has_flat, has_village) = (member.cells[1] != "", member.cells[3] != "")
    plain = written(picks.filter(it => it >= 4 or if it < 2 { has_flat } else { has_village }))
    expect mailing.letter(member).paragraphs.map(it => it.runs)
      == plain.letter(member).paragraphs.map(it => it.runs)
  }
}

test "ticking changes no complete letter, and nobody's approval or mark" (picks: Picks) {
  var mailing = written(picks)
  for name in ["Flat", "Village"] {
    approve_all(edit mailing)
    mailing.mark_printed(letters_to_send(mailing))
    after = ticked(mailing, names: [name])
    expect after.members == mailing.members
    for member in mailing.members {
      if member.is_approved() { expect after.letter(member) == mailing.letter(member) }
    }

    mailing = after
  }
}
