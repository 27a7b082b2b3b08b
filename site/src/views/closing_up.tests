// Addresses with optional blanks as the secretary makes them, from the tick to the pile.
import test_tabs { BrowserTab, css }
import ../page_helpers {
  approve, approve_samples, go_to, on_paper, open_row, open_with, paste_new_table, print_and_mark,
  saved, start_mailing, tally,
}
import ../rules/fixtures { address_table, addressed, lines_of, stages }
import ../rules/pile { letters_to_print }
import ./update_helpers { counts, listed, look, update }

with test_tabs

const ada = "Ada / Flat 2 / 1 Mill Lane / Sedge / Ely"
const bo = "Bo / 2 Lock Row / Bath"
const cy = "Cy / 3 Weir View / Wickham / Wells"

fn tick(tab: BrowserTab, names: [Str] = ["Flat", "Village"]) {
  go_to(tab, "Blanks")
  for name in names { tab.click("Optional: {name}") }
}

fn ticks(tab: BrowserTab) -> List<Text> {
  go_to(tab, "Blanks")
  names = tab.texts(css("tbody mark"))
  names.filter(name => tab.is_checked("Optional: {name}"))
}

fn repairs(tab: BrowserTab) -> List<Text> {
  go_to(tab, "Repair")
  tab.texts(css("tbody td")).chunks(4).map(row => "{row[0]}: {row[1]}")
}

// A test is given text with its lines run together, so they're counted by height. The last
// paragraph is always a greeting of one line.
fn drawn(tab: BrowserTab, paragraphs: Str) -> List<(Text, F64)> {
  (texts, boxes) = (tab.texts(css(paragraphs)), tab.bounding_boxes(css(paragraphs)))
  List.filled_by(
    texts.size,
    at => (texts[at], (boxes[at].height / boxes[boxes.size - 1].height).round()),
  )
}

// The addresses on the pile, with " / " for the end of a line. The paper has to agree.
fn addresses_on_paper(tab: BrowserTab) -> List<Text> {
  letters = letters_to_print(saved(tab)).map(it => it.paragraphs.filter_map(p => p.finished_text()))
  go_to(tab, "Print")
  tab.set_printing(true)
  expect drawn(tab, ".print-run p")
    == letters.flat_map(it => it).map(it => (it.words().list().join(" "), F64(it.lines().size)))
  tab.set_printing(false)
  letters.map(it => it[0].replace("\n", " / "))
}

test "each tick takes the letters that it completes out of Repair" {
  set_time_limit(2m)
  tab = open_with(addressed())
  expect ticks(tab).is_empty() and tally(tab) == "0 1 3"
  tick(tab, names: ["Flat"])
  expect tally(tab) == "0 2 2"
  expect repairs(tab) == ["Bo: Village is empty", "Di: Street is empty, and Village is empty"]
  tick(tab, names: ["Village"])
  expect tally(tab) == "0 3 1" and repairs(tab) == ["Di: Street is empty"]
}

test "the addresses on the pile are closed up" {
  set_time_limit(2m)
  tab = open_with(addressed())
  tick(tab)
  approve_samples(tab)
  expect addresses_on_paper(tab) == [ada, bo, cy]
}

test "a printed letter stays printed through a tick, and the completed ones wait" {
  set_time_limit(2m)
  tab = open_with(addressed())
  tab.click("Approve")
  print_and_mark(tab, "Print 1 letter")
  tick(tab)
  expect stages(saved(tab)) == [:printed, :unapproved, :unapproved, :unapproved]
  expect tally(tab) == "1 2 1"
  approve_samples(tab)
  expect addresses_on_paper(tab) == [bo, cy]
}

test "a first and a last line leave no trace, wherever the letter is shown" {
  set_time_limit(2m)
  tab = open_with(addressed(address: `{flat} / {Street} /   {Village}`))
  tick(tab, names: ["flat", "Village"])
  bos: List<(Text, F64)> = [("2 Lock Row", 1.0), ("Dear Bo,", 1.0)]

  go_to(tab, "Letter")
  tab.click("Next letter")
  expect drawn(tab, ".prose") == bos
  open_row(tab, 2)
  expect drawn(tab, ".prose") == bos
  tab.click("Cancel")
  go_to(tab, "Proofread")
  tab.click(css(".sample b", text: "Bo"))
  expect drawn(tab, ".prose") == bos

  approve_samples(tab)
  expect addresses_on_paper(tab)
    == ["Flat 2 / 1 Mill Lane /   Sedge", "2 Lock Row", "3 Weir View /   Wickham"]
}

test "an optional blank that's written with a fallback gets it" {
  set_time_limit(2m)
  tab = open_with(
    addressed(address: `{Name} / {Flat} / {Street} / {Village | No village} / {Town}`)
  )
  tick(tab)
  approve_samples(tab)
  expect addresses_on_paper(tab) == [ada, "Bo / 2 Lock Row / No village / Bath", cy]
}

test "an update that fills an optional cell prints just that letter again" {
  set_time_limit(2m)
  tab = open_with(addressed())
  tick(tab)
  approve_samples(tab)
  print_and_mark(tab, "Print 3 letters")

  var lines = address_table
  lines[2] = "Bo,Flat 5,2 Lock Row,,Bath"
  look(tab, lines, on: ["Name"])
  expect counts(tab) == ["1 cell changes", "1 letter loses approval (1 already printed)"]
  expect listed(tab) == "Bo|2|Flat|(empty)|Flat 5|Bo|2|Already printed"
  tab.click("Apply")
  expect ticks(tab) == ["Flat", "Village"]
  approve_samples(tab)
  expect addresses_on_paper(tab) == ["Bo / Flat 5 / 2 Lock Row / Bath"]
}

test "each tick is a step of Undo, and lasts through a reload and a new table" {
  set_time_limit(2m)
  tab = open_with(addressed())
  tick(tab)
  tab.click("Undo")
  expect ticks(tab) == ["Flat"]
  expect repairs(tab) == ["Bo: Village is empty", "Di: Street is empty, and Village is empty"]
  tab.click("Redo")
  tab.reload()
  expect ticks(tab) == ["Flat", "Village"]

  paste_new_table(tab, address_table)
  expect ticks(tab) == ["Flat", "Village"] and tally(tab) == "0 3 1"
}

test "Undo goes back 50 ticks, and no further" {
  set_time_limit(3m)
  tab = start_mailing(["Name,Flat", "Ada,Flat 2", "Bo,"], ["\{Name}\n\{Flat}"])
  tick(tab, names: List.filled(51, "Flat"[..]))
  expect ticks(tab) == ["Flat"]
  for _ in 0..49 { tab.click("Undo") }
  expect tally(tab) == "0 1 1" and repairs(tab) == ["Bo: Flat is empty"]
  tab.click("Undo")
  expect tally(tab) == "0 2 0" and tab.is_disabled("Undo")
}

test "a joiner's line is left out if the table lacks an optional blank's column" {
  set_time_limit(2m)
  tab = start_mailing(
    ["Name,Flat,Street", "Ada,Flat 2,1 Mill Lane"],
    ["\{Name}\n\{Flat}\n\{Street}"],
  )
  tick(tab, names: ["Flat"])
  approve(tab)
  print_and_mark(tab, "Print 1 letter")
  update(tab, ["Name,Street", "Ada,1 Mill Lane", "Bo,2 Lock Row"], on: ["Name"])
  expect stages(saved(tab)) == [:printed, :unapproved] and tally(tab) == "1 1 0"
  approve(tab)
  expect letters_to_print(saved(tab)).flat_map(lines_of) == ["Bo\n2 Lock Row"]
  expect on_paper(tab) == ["Bo 2 Lock Row"]
}
