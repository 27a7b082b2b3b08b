// However the line breaks in its cells are written, a table or a save is the same as one with \n.
import json
import ./fixtures { passage, when }
import ./mailings { Mailing }
import ./old_saves
import ./pile { letters_to_send }
import ./rosters
import ./templates { Template }

table Break | written: Str {
  unix      | "\n"
  windows   | "\r\n"
  old_mac   | "\r"
  vertical  | "\u{b}"
  form_feed | "\u{c}"
  next_line | "\u{85}"
  line      | "\u{2028}"
  paragraph | "\u{2029}"
}

// The breaks in one cell, each with whether an empty line follows it.
type Breaks = List<(Break, Bool)> where 1 <= it.size <= 3

fn address(first: Str, breaks: Breaks, is_plain: Bool) -> Text {
  var text = "{first}"
  for (kind, is_doubled) in breaks {
    text.add(
      "{(if is_plain { "\n" } else { kind.written }).repeat(if is_doubled { 2 } else { 1 })}é"
    )
  }

  text
}

test "a table reads the same, however its breaks are written" (breaks: Breaks) {
  (separator, row_end) = (each(",", "\t"), each("\n", "\r\n", "\r"))
  cell = address("Lane", breaks, false)
  roster = rosters.parse("Name{separator}Address{row_end}Ada{separator}\"{cell}\"{row_end}")
  expect roster.rows == [["Ada", address("Lane", breaks, true)]]
}

// As the page opens a save.
fn opened(saved: Mailing) -> Mailing {
  old_saves.respelled(json.decode<Mailing>(json.encode(saved)))
}

// What had become of a member when the mailing was saved.
type Fate = approved | printed | mended | mended_and_printed | printed_and_mended | removed
type Members = List<(Fate, Breaks)> where 1 <= it.size <= 4

// An older page kept cells just as they came, as these methods do.
fn mailing_with(members: Members, is_reworded: Bool, is_plain: Bool) -> Mailing {
  var mailing = Mailing([passage(1, `To {Address}.`)])
  mailing.replace_table(["Address"], members.map(it => [address("Rwo", it.1, is_plain)]))
  for at, (fate, breaks) in members {
    mended = [address("Row", breaks, is_plain)]
    if fate is :mended | :mended_and_printed { mailing.edit_member(at, mended) }
    mailing.approve(at)
    if fate is :printed | :mended_and_printed | :printed_and_mended {
      var sent = letters_to_send(mailing)
      sent.retain((recipient, _) => recipient.id == at + 1)
      mailing.mark_printed(sent)
    }

    if fate == :printed_and_mended { mailing.edit_member(at, mended) }
  }

  for at, (fate, _) in reverse members {
    if fate == :removed { mailing.remove_member(at) }
  }

  if is_reworded {
    mailing.edit_passage(0, Template(`To {Address}.`), when("Address", :filled))
  }

  mailing
}

test "a save keeps its repairs, approvals and marks, however its breaks were written" (
  members: Members,
  is_reworded: Bool,
) {
  expect opened(mailing_with(members, is_reworded, false))
    == mailing_with(members, is_reworded, true)
}

test "a save's edit that only respelled a break is no edit" {
  var mailing = Mailing()
  mailing.replace_table(["Address"], [["a\r\nb"]])
  mailing.edit_member(0, ["a\nb"])
  expect opened(mailing).members[0].table_cells is none
}
