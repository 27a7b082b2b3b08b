// Random sessions of editing and printing, against a plain record of what each member was last
// sent. There are few words to choose from, so that letters often come back to what they were.
import json
import ./conditions { Condition }
import ./fixtures { approve_all, cells_of, lines_of, mailing_of, passage, when }
import ./letters { Letter }
import ./mailings { Mailing }
import ./pile { letters_to_print, letters_to_send }
import ./recipients { Recipient }
import ./templates { Blank, Template }

type Pick = Int where 0 <= it < 12

type Edit =
  | reword(passage: Pick, source: Pick, is_for_juniors: Bool)
  | add_passage
  | remove_passage(Pick)
  | move_to_top(Pick)
  | edit_member(member: Pick, row: Pick)
  | remove_member(Pick)
  | map_name(column: Pick)
  | tick_name(Bool)
  | paste_again
  | reload

// What the secretary does after an edit.
type Sequel = nothing | approve | print | approve_and_print | mark | approve_and_mark | put_back

const sources: List<Text> = [
  `Dear {Name},`,
  `Hello {Name},`,
  "A\nB",
  "A \nB",
  "A B",
  `{oops`,
  "A\n\{Name}\nB",
]

const rows: List<Str> = ["Ada,Full", "Bo,Junior", "Ada,Junior", ",Full"]

fn play(edit mailing: Mailing, change: Edit) {
  (count, size) = (mailing.passages.size, mailing.members.size)
  match change {
    :reword(at, source, is_for_juniors) => {
      audience = if is_for_juniors { when("Kind", :equals, "Junior") } else { Condition {} }
      mailing.edit_passage(at % count, Template(sources[source % sources.size]), audience)
    }
    :add_passage => mailing.add_passage(0)
    :remove_passage(at) => if count > 1 { mailing.remove_passage(at % count) }
    :move_to_top(at) => mailing.move_passage(at % count, 0)
    :edit_member(at, row) => mailing.edit_member(at % size, cells_of(rows[row % rows.size]))
    :remove_member(at) => if size > 1 { mailing.remove_member(at % size) }
    :map_name(column) => mailing.map_blank(Blank("Name"), :column(column % 2))
    :tick_name(is_optional) => mailing.set_optional(Blank("Name"), is_optional)
    :paste_again => mailing.replace_table(cells_of("Name,Kind"), rows.map(cells_of))
    :reload => mailing = json.decode<Mailing>(json.encode(mailing))
  }
}

fn words_of(letter: Letter) -> List<Text> { lines_of(letter).map(it => it.replace(" \n", "\n")) }

// Each approved member's id, and what their letter says.
fn approved_words(mailing: Mailing) -> List<(Int, List<Text>)> {
  mailing.members.filter(it => it.is_approved()).map(it => (it.id, words_of(mailing.letter(it))))
}

test "the pile holds just the approved letters that differ from those last marked" (
  steps: List<(Edit, Sequel)>,
) {
  var mailing = mailing_of([passage(1, sources[0]), passage(2, sources[2])], ["Name,Kind"] + rows)
  var never_printed = copy mailing, last_sent = Map<Int, List<Text>>()
  var sent = Map<Recipient, Letter>(), unmarked = List<(Int, List<Text>)>()
  for step, (change, sequel) in [(Edit.reload, Sequel.approve_and_mark)] + steps {
    play(edit mailing, change)
    play(edit never_printed, change)
    if change is :paste_again {
      mailing.stamp_intake(1, step)
      last_sent.clear()
      unmarked.clear()
    }

    if sequel is :approve | :approve_and_print | :approve_and_mark {
      approve_all(edit mailing)
      approve_all(edit never_printed)
    }

    if sequel is :print | :approve_and_print | :approve_and_mark {
      sent = letters_to_send(mailing)
      unmarked = approved_words(never_printed).filter(((id, words)) => last_sent.get(id) != words)
    }

    if sequel is :mark | :approve_and_mark {
      mailing.mark_printed(sent)
      for (id, words) in unmarked { last_sent[id] = words }
    } else if sequel == :put_back {
      mailing.put_back()
      for (id, words) in approved_words(never_printed) {
        if last_sent.get(id) == words { _ = last_sent.swap_remove(id) }
      }
    }

    expect approved_words(mailing) == approved_words(never_printed)
    expect letters_to_print(mailing).map(words_of)
      == approved_words(never_printed)
        .filter(((id, words)) => last_sent.get(id) != words)
        .map(it => it.1)
  }
}
