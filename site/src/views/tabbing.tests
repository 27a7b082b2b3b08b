// Correcting a row by the keys.
import random
import test_tabs { BrowserTab, css }
import ../page_helpers { approve, field, go_to, open_row, open_with, print_and_mark, saved }
import ../rules/fixtures { cells_of, passage }
import ../rules/mailings { Mailing }
import ../rules/pile { letters_to_send }
import ../rules/rosters

with test_tabs

const rows: List<Str> = ["1,Ada,Ely,£5", "2,Bo,Sedge\nBath,£6", "3,Cy,#N/A,£7"]

// Ada's and Bo's letters are approved, and Cy's waits for repair.
fn open_dues() -> BrowserTab {
  var mailing = Mailing([passage(1, `Dear {Name} of {Town}, you owe {Owed}.`)])
  mailing.replace_table(cells_of("No,Name,Town,Owed"), rows.map(cells_of))
  mailing.approve(0)
  open_with(mailing)
}

fn press_tab(tab: BrowserTab, times: Int = 1) {
  for _ in 0..times { tab.press("tab") }
}

// A key at a time, since `tab.type` would replace the cell whatever was selected.
fn key_in(tab: BrowserTab, words: Str) {
  for character in words.chars {
    tab.press(if character == ' ' { "space" } else { "{character}" })
  }
}

fn click_at(tab: BrowserTab, target: Str, x: F64, y: F64) {
  tab.point_at(target, x, y)
  tab.pointer_down()
  tab.pointer_up()
}

fn save_row(tab: BrowserTab, row: Int) -> Text {
  tab.click("Save")
  saved(tab).members[row - 1].cells.join(",")
}

test "what's typed after Tab takes the place of a cell's words" {
  tab = open_dues()
  open_row(tab, 1)
  press_tab(tab, times: 2)
  key_in(tab, "York")
  press_tab(tab)
  key_in(tab, "£9")
  tab.press("enter")
  approve(tab)
  go_to(tab, "Print")
  expect tab.texts(css(".pile p")) == ["Dear Ada of York, you owe £9."]
}

test "so does what's typed after Shift+Tab" {
  tab = open_dues()
  open_row(tab, 1)
  press_tab(tab, times: 3)
  tab.press("shift+tab")
  key_in(tab, "Hull")
  expect save_row(tab, 1) == "1,Ada,Hull,£5"
}

test "typing adds to a cell of several lines" {
  tab = open_dues()
  open_row(tab, 2)
  press_tab(tab, times: 2)
  key_in(tab, " Spa")
  press_tab(tab)
  key_in(tab, "£8")
  expect save_row(tab, 2) == "2,Bo,Sedge\nBath Spa,£8"
}

test "typing adds to a cell that has just been given a second line" {
  tab = open_dues()
  open_row(tab, 1)
  press_tab(tab, times: 2)
  key_in(tab, "York")
  tab.press("shift+enter")
  key_in(tab, "North")
  for key in ["tab", "shift+tab"] { tab.press(key) }
  key_in(tab, " Riding")
  expect save_row(tab, 1) == "1,Ada,York\nNorth Riding,£5"
}

test "a click selects nothing" {
  tab = open_dues()
  open_row(tab, 1)
  click_at(tab, field(2), 40.0, 18.0)
  key_in(tab, " Cambs")
  expect save_row(tab, 1) == "1,Ada,Ely Cambs,£5"
}

test "a look at another of the browser's tabs leaves the caret where it was" {
  tab = open_dues()
  open_row(tab, 1)
  press_tab(tab)
  key_in(tab, "Ad")
  tab.hide()
  tab.show()
  key_in(tab, "ah")
  expect save_row(tab, 1) == "1,Adah,Ely,£5"
}

test "tabbing through a row changes no cell, approval or mark" {
  set_time_limit(2m)
  tab = open_dues()
  print_and_mark(tab, "Print 2 letters")
  before = saved(tab)
  for row in [1, 2] {
    open_row(tab, row)
    press_tab(tab, times: 4)
    expect save_row(tab, row) == rows[row - 1]
  }

  expect saved(tab) == before
  go_to(tab, "Print")
  expect tab.is_visible("Print 0 letters") and tab.is_visible("2 letters are already printed.")
}

// A spreadsheet writes ' before what looks like a formula, and the space after it is the cell's.
test "tabbing past a cell that starts with a space keeps its letter printed" {
  roster = rosters.parse("Name,Balance\nAda,' -5")
  expect roster.rows[0][1] == " -5"
  var mailing = Mailing([passage(1, `Dear {Name}, your balance is {Balance}.`)])
  mailing.replace_table(roster.columns, roster.rows)
  mailing.approve(0)
  mailing.mark_printed(letters_to_send(mailing))
  tab = open_with(mailing)
  open_row(tab, 1)
  press_tab(tab, times: 2)
  expect save_row(tab, 1) == "Ada, -5" and saved(tab) == mailing
}

test "whatever a row's cells hold, saving changes just the one that was typed in" {
  set_time_limit(2m)
  edges: List<Str> = ["", " ", "\t", "\n", "\u{a0}", "\u{3000}", "\u{200b}", "'"]
  var cells = cells_of("Ada") + edges.flat_map(it => cells_of("{it},{it}a,a{it},a{it}{it}b"))
  columns = List.filled_by(cells.size, at => "C{at}")
  var mailing = Mailing([passage(1, `Dear {C0},`)])
  mailing.replace_table(columns, [cells])
  tab = open_with(mailing)
  open_row(tab, 1)
  typed = each("", "m ")
  key_in(tab, typed)
  press_tab(tab, times: cells.size)
  cells[0] += typed.trim()
  expect save_row(tab, 1) == cells.join(",")
}

test "opening a row puts the caret at the end of its first cell, or of the one to repair" {
  tab = open_dues()
  open_row(tab, 1)
  key_in(tab, "a")
  expect save_row(tab, 1) == "1a,Ada,Ely,£5"
  go_to(tab, "Repair")
  tab.press_in("Repair row 3", "enter")
  key_in(tab, "a")
  expect save_row(tab, 3) == "3,Cy,#N/Aa,£7"
}

type Column = Int where 0 <= it < 4

type Move =
  | forward
  | backward
  | letter
  | new_line
  | paste_lines(is_vertical_tab: Bool)
  | select_all
  | click_end(Column)
  | click_name(Column)

// The caret is always at the end of a cell. Place 4 is the button after the last one.
data Form { cells: List<Text>, place: Int = 0, is_selected: Bool = false }

fn Form.tab_to(edit self, place: Int) {
  @place = place
  @is_selected = place < 4 and not @cells[place].has('\n') and not @cells[place].has('\u{b}')
}

fn Form.click(edit self, column: Column) {
  @place = column
  @is_selected = false
}

fn Form.put(edit self, words: Str) {
  @cells[@place] = if @is_selected { "{words}" } else { @cells[@place] + words }
  @is_selected = false
}

fn play(tab: BrowserTab, edit form: Form, move: Move) {
  match move {
    :forward if form.place < 4 => {
      tab.press("tab")
      form.tab_to(form.place + 1)
    }
    :backward if form.place > 0 => {
      tab.press("shift+tab")
      form.tab_to(form.place - 1)
    }
    :letter if form.place < 4 => {
      tab.press("x")
      form.put("x")
    }
    :new_line if form.place < 4 => {
      tab.press("shift+enter")
      form.put("\n")
    }
    :paste_lines(is_vertical_tab) if form.place < 4 => {
      lines = if is_vertical_tab { "a\u{b}b" } else { "a\nb" }
      tab.paste(field(form.place), lines)
      form.put(lines)
    }
    :select_all if form.place < 4 => {
      tab.press("ctrl+a")
      form.is_selected = true
    }
    :click_end(column) => {
      box = tab.bounding_box(field(column))
      click_at(tab, field(column), box.width - 6.0, box.height - 6.0)
      form.click(column)
    }
    :click_name(column) => {
      click_at(tab, css(".cells label:nth-of-type({column + 1})"), 5.0, 5.0)
      form.click(column)
    }
    else => {}
  }
}

// A word, nothing, two lines, and one line that's too long for its field.
const mixed_row = "Ada,,Sedge\nBath,the old boathouse by the lock on the Great Ouse"

fn open_with_mixed_row() -> BrowserTab {
  var mailing = Mailing([passage(1, `Dear {Name},`)])
  mailing.replace_table(cells_of("Name,Note,Town,Mooring"), [cells_of(mixed_row)])
  tab = open_with(mailing)

  // The pointer can't reach a cell that has grown out of sight.
  tab.resize(1280, 1200)
  tab
}

fn expect_as_modeled(tab: BrowserTab, moves: [Move]) {
  var form = Form { cells: cells_of(mixed_row) }
  open_row(tab, 1)
  for move in moves { play(tab, edit form, move) }

  play(tab, edit form, :letter)
  expect (moves, List.filled_by(4, column => tab.value(field(column)))) == (moves, form.cells)
  tab.click("Cancel")
}

fn drawn_move(edit dice: random.Rng) -> Move {
  match dice.below(12) {
    0..=2 => :forward
    3..=4 => :backward
    5..=6 => :letter
    7 => :new_line
    8 => :paste_lines(dice.below(2) == 0)
    9 => :select_all
    10 => :click_end(Column(dice.below(4)))
    else => :click_name(Column(dice.below(4)))
  }
}

// The sessions share a tab, since loading the page takes far longer than they do.
test "however the row is gone through, typing replaces just a line that was tabbed to" {
  set_time_limit(5m)
  tab = open_with_mixed_row()
  var dice = random.new(29)
  for _ in 0..30 {
    expect_as_modeled(tab, List.filled_by(12, _ => drawn_move(edit dice)))
  }
}

test "what was selected in a cell makes no difference on coming back to it" {
  set_time_limit(3m)
  tab = open_with_mixed_row()
  for at in 0..4 {
    column = Column(at)
    for way in [Move.backward, :click_end(column), :click_name(column)] {
      expect_as_modeled(tab, List.filled(column, Move.forward) + [:select_all, :forward, way])
    }
  }
}
