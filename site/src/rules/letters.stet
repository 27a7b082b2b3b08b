// Turns the passages and one member's cells into that member's letter.
import ./cells { has_ink, is_error, read_number }
import ./conditions { Condition, is_found_empty }
import ./mapping { Gap, Mapping }
import ./templates { Blank, Piece, Template }

// The title is only for the writer, and is never printed.
pub data Passage {
  key id: Int,
  title: Text = "",
  condition: Condition = Condition {},
  template: Template = Template(""),
}

pub fn Passage.name(self) -> Text {
  if has_ink(@title) { @title } else { "Passage {@id}" }
}

// The way that a piece of a passage came out. Zero takes the plural's words, but is kept apart
// because "your 0 boats" needs a look of its own.
pub table Turn | label: Str {
  plain        | ""
  fallback     | "fallback"
  zero         | "zero"
  one          | "singular"
  many         | "plural"
}

// One way that a passage can read. Letters that share a wording differ there only by what was
// copied from their cells, so proofreading one of them does for all.
pub data Wording {
  passage: Int,
  // There's a turn for each piece that remains, once the lines below are left out.
  turns: List<Turn>,
  lines_left_out: List<Size> = [],
}

// Names what sets this wording apart, as in "fallback, plural".
pub fn Wording.label(self) -> Text {
  var parts: List<Text> =
    Turn.all.filter(turn => turn != :plain and @turns.has(turn)).map(turn => "{turn.label}")
  if not @lines_left_out.is_empty() {
    parts.push("{@lines_left_out.size.with_noun("line", "lines")} left out")
  }

  parts.join(", ")
}

pub type Run = words(Text) | filled(Text, Turn) | gap(Gap, Turn)

// A paragraph has a doubt if its passage's condition couldn't be judged.
pub data Paragraph { wording: Wording, runs: List<Run>, doubt: Gap? = none }

pub data Letter { paragraphs: List<Paragraph> }

// The lines that hold only an optional blank, whose cell is empty for this member.
pub fn Passage.lines_left_out(self, mapping: Mapping, cells: [Text]) -> List<Size> {
  claim every line: Size {
    result.has(line) == any lone in @template.lone_blanks {
      lone.line == line and is_left_out(lone.blank, mapping, cells)
    }
  }

  @template.lone_blanks.filter(it => is_left_out(it.blank, mapping, cells)).map(it => it.line)
}

pub fn is_left_out(blank: Blank, mapping: Mapping, cells: [Text]) -> Bool {
  mapping.is_optional(blank) and is_found_empty(blank, mapping, cells)
}

// Nobody loses a line that has something to say, or whose blank wasn't ticked.
pub proof fn only_ticked_empty_lines_go(blank: Blank, mapping: Mapping, cells: [Text]) {
  claim is_left_out(blank, mapping, cells)
    == (mapping.is_optional(blank)
      and mapping.value(blank, cells) is some(cell)
      and not has_ink(cell)
      and not is_error(cell))
}

// The passage as it's written for this member.
pub fn Passage.pieces_for(self, mapping: Mapping, cells: [Text]) -> List<Piece> {
  @template.pieces_without(@lines_left_out(mapping, cells))
}

// Whether the passage is in this member's letter. One that's in doubt counts, and holds it back.
pub fn Passage.goes_to(self, mapping: Mapping, cells: [Text]) -> Bool {
  @condition.judge(mapping, cells) is not :no and not @pieces_for(mapping, cells).is_empty()
}

pub fn compose(passages: [Passage], mapping: Mapping, cells: [Text]) -> Letter {
  // The letter has a paragraph for each passage that goes to its member, in order, and no others.
  claim result.paragraphs
    == passages_for(passages, mapping, cells).map(it => it.paragraph(mapping, cells))
  claim every passage in passages {
    result.contains(passage.id) or not passage.goes_to(mapping, cells)
  }

  // A passage with any words for this member is left out only if its condition is sure to fail, and
  // then always.
  claim every passage in passages {
    passage.goes_to(mapping, cells)
      == (passage.pieces_for(mapping, cells).size > 0
        and passage.condition.judge(mapping, cells) is :yes | :unsure(_))
  }

  // The lemmas below need to know that these calls return.
  claim every passage in passages {
    passage.goes_to(mapping, cells) returns _
      and if passage.goes_to(mapping, cells) { passage.paragraph(mapping, cells) returns _ }
  }

  var paragraphs = List<Paragraph>()
  for passage in passages {
    if passage.goes_to(mapping, cells) { paragraphs.push(passage.paragraph(mapping, cells)) }
  }

  Letter { paragraphs }
}

// The passages that go to the member who has these cells.
pub spec fn passages_for(passages: [Passage], mapping: Mapping, cells: [Text]) -> [Passage] {
  passages.filter(passage => passage.goes_to(mapping, cells))
}

// Changing passages that a member gets neither before nor after makes no difference to them.
pub proof fn absent_passages_do_not_matter(
  before: [Passage],
  after: [Passage],
  mapping: Mapping,
  cells: [Text],
) {
  require before.size == after.size
  require every passage in before { passage.goes_to(mapping, cells) returns _ }
  require every passage in after { passage.goes_to(mapping, cells) returns _ }
  claim if every at in 0..before.size {
    before[at] == after[at]
      or not (before[at].goes_to(mapping, cells) or after[at].goes_to(mapping, cells))
  } {
    passages_for(before, mapping, cells) == passages_for(after, mapping, cells)
  }

  if before.size > 0 {
    absent_passages_do_not_matter(
      before[..before.size - 1],
      after[..after.size - 1],
      mapping,
      cells,
    )
  }
}

// If all of a letter's paragraphs are complete, more ticks make no difference to it.
pub proof fn ticks_spare_complete_letter(
  passages: [Passage],
  before: Mapping,
  after: Mapping,
  cells: [Text],
) {
  require after.only_adds_ticks_to(before)
  require every passage in passages { passage.goes_to(before, cells) returns _ }
  require every passage in passages { passage.goes_to(after, cells) returns _ }
  require every passage in passages {
    if passage.goes_to(before, cells) {
      passage.paragraph(before, cells) returns _ and passage.paragraph(before, cells).is_complete()
    }
  }

  claim passages_for(passages, after, cells) == passages_for(passages, before, cells)
  claim every passage in passages_for(passages, before, cells) {
    passage.paragraph(after, cells) == passage.paragraph(before, cells)
  }

  if passages.size > 0 {
    ticks_spare_complete_letter(passages[..passages.size - 1], before, after, cells)
    ticks_spare_complete_paragraph(passages[passages.size - 1], before, after, cells)
  }
}

proof fn ticks_spare_complete_paragraph(
  passage: Passage,
  before: Mapping,
  after: Mapping,
  cells: [Text],
) {
  require after.only_adds_ticks_to(before)
  require passage.goes_to(before, cells) returns _ and passage.goes_to(after, cells) returns _
  require if passage.goes_to(before, cells) {
    passage.paragraph(before, cells) returns _ and passage.paragraph(before, cells).is_complete()
  }

  claim passage.goes_to(after, cells) == passage.goes_to(before, cells)
  claim if passage.goes_to(before, cells) {
    passage.paragraph(after, cells) == passage.paragraph(before, cells)
  }

  prove passage.condition.judge(after, cells) == passage.condition.judge(before, cells)

  if passage.condition.judge(before, cells) is not :no {
    spec (lones, pieces) = (passage.template.lone_blanks, passage.pieces_for(before, cells))

    // A line that a tick would leave out is a gap until then, so this paragraph hasn't any.
    prove every lone in lones {
      is_left_out(lone.blank, before, cells) or pieces.has(:blank(lone.blank))
    }

    prove every piece in pieces {
      if piece is :blank(blank) { not is_found_empty(blank, before, cells) }
    }

    prove every lone in lones {
      is_left_out(lone.blank, after, cells) == is_left_out(lone.blank, before, cells)
    }

    prove lones.filter(it => is_left_out(it.blank, after, cells))
      == lones.filter(it => is_left_out(it.blank, before, cells))
    prove passage.lines_left_out(after, cells) == passage.lines_left_out(before, cells)
    prove passage.pieces_for(after, cells) == pieces
    prove every piece in pieces { fill(piece, after, cells) == fill(piece, before, cells) }
  }
}

pub fn Passage.paragraph(self, mapping: Mapping, cells: [Text]) -> Paragraph {
  spec pieces = @pieces_for(mapping, cells)
  claim result.wording.passage == @id
  claim result.wording.lines_left_out == @lines_left_out(mapping, cells)
  claim result.runs.size == pieces.size
  claim every at, piece in pieces { is_honest(piece, result.runs[at]) }
  claim every at, piece in pieces { is_faithful(piece, mapping, cells, result.runs[at]) }

  // The wording records how every run came out.
  claim result.wording.turns.size == result.runs.size and every at, run in result.runs {
    if run is :filled(_, turn) { result.wording.turns[at] == turn }
  }

  claim (result.doubt is none) == (@condition.judge(mapping, cells) is :yes | :no)

  lines_left_out = @lines_left_out(mapping, cells)
  runs = @template.pieces_without(lines_left_out).map(piece => fill(piece, mapping, cells))
  wording = Wording { passage: @id, turns: runs.map(run => run.turn()), lines_left_out }
  doubt = if @condition.judge(mapping, cells) is :unsure(gap) { some(gap) } else { none }
  Paragraph { wording, runs, doubt }
}

// Words come through unchanged. A blank either shows something or is marked as a gap, and a
// mistyped one is always marked.
pub spec fn is_honest(piece: Piece, run: Run) -> Bool {
  match piece {
    :words(text) => run == :words(text)
    :slip(_) => run is :gap(_, _)
    else => run is :gap(_, _) or (run is :filled(text, _) and has_ink(text))
  }
}

// A blank is filled whenever it can be, with the turn that its cell calls for and that turn's
// words.
pub spec fn is_faithful(piece: Piece, mapping: Mapping, cells: [Text], run: Run) -> Bool {
  match piece {
    :words(_) | :slip(_) => true
    :blank(blank) | :fallback(blank, _) | :plural(blank, _, _) => {
      cell = mapping.value(blank, cells) else return run is :gap(_, _)
      turn = turn_for(piece, cell) else return run is :gap(_, _)
      words = words_for(piece, turn, cell)
      if has_ink(words) and not is_error(words) {
        run == :filled(words, turn)
      } else {
        run is :gap(_, _)
      }
    }
  }
}

// This is none if the cell is of no use to the piece.
pub spec fn turn_for(piece: Piece, cell: Str) -> Turn? {
  if not has_ink(cell) {
    return if piece is :fallback(_, _) { some(:fallback) } else { none }
  }

  if is_error(cell) { return none }
  if piece is not :plural(_, _, _) { return :plain }
  count = (try read_number(cell)).int()
  if count == 0 { :zero } else if count == 1 { :one } else { :many }
}

// Once the turn is known, all that the cell can do is be copied in.
pub spec fn words_for(piece: Piece, turn: Turn, cell: Text) -> Text {
  match piece {
    :fallback(_, words) if turn == :fallback => words
    :plural(_, one, _) if turn == :one => one.replace("#", cell)
    :plural(_, _, many) => many.replace("#", cell)
    else => cell
  }
}

// A sample never vouches for a closed-up line, a fallback, a zero, a singular or a plural that it
// doesn't show.
pub proof fn one_wording_reads_one_way(
  passage: Passage,
  mapping: Mapping,
  sample: [Text],
  other: [Text],
) {
  spec seen = passage.paragraph(mapping, sample)
  spec unseen = passage.paragraph(mapping, other)
  claim if seen.wording == unseen.wording and seen.is_complete() and unseen.is_complete() {
    passage.pieces_for(mapping, sample) == passage.pieces_for(mapping, other)
      and every piece in passage.pieces_for(mapping, sample) {
        if piece is :fallback(blank, _) | :plural(blank, _, _)
            and mapping.value(blank, sample) is some(seen_cell)
            and mapping.value(blank, other) is some(unseen_cell) {
          turn_for(piece, seen_cell) == turn_for(piece, unseen_cell)
        }
      }
  }
}

fn fill(piece: Piece, mapping: Mapping, cells: [Text]) -> Run {
  claim is_honest(piece, result)
  claim is_faithful(piece, mapping, cells, result)

  // A usable cell is copied as it is, and a fallback stands in for an empty one.
  claim if piece is :blank(blank) | :fallback(blank, _)
      and mapping.value(blank, cells) is some(cell) {
    if has_ink(cell) and not is_error(cell) { result == :filled(cell, :plain) }
  }

  claim if piece is :fallback(blank, words) and mapping.value(blank, cells) is some(cell) {
    if not has_ink(cell) and has_ink(words) and not is_error(words) {
      result == :filled(words, :fallback)
    }
  }

  match piece {
    :words(text) => :words(text)
    :slip(text) => :gap(:slip(text), :plain)
    :blank(blank) => fill_blank(blank, mapping.value(blank, cells), :plain)
    :fallback(blank, words) => {
      run = fill_blank(blank, mapping.value(blank, cells), :plain)
      if run is :gap(:empty(_), _) { fill_blank(blank, words, :fallback) } else { run }
    }
    :plural(blank, one, many) => {
      run = fill_blank(blank, mapping.value(blank, cells), :many)
      if run is :filled(count, _) { fill_plural(blank, count, one, many) } else { run }
    }
  }
}

fn fill_blank(blank: Blank, value: Text?, turn: Turn) -> Run {
  text = value else return :gap(:unmapped(blank), turn)
  if not has_ink(text) { return :gap(:empty(blank), turn) }
  if is_error(text) { return :gap(:spreadsheet_error(blank), turn) }
  :filled(text, turn)
}

fn fill_plural(blank: Blank, count: Str, one: Str, many: Str) -> Run {
  number = read_number(count) else return :gap(:not_a_number(blank), :many)
  match number.int() {
    some(0) => fill_blank(blank, many.replace("#", count), :zero)
    some(1) => fill_blank(blank, one.replace("#", count), :one)
    else => fill_blank(blank, many.replace("#", count), :many)
  }
}

fn Run.turn(self) -> Turn {
  match self {
    :words(_) => :plain
    :filled(_, turn) | :gap(_, turn) => turn
  }
}

pub fn Paragraph.is_complete(self) -> Bool {
  @doubt is none and @runs.all(run => run is not :gap(_, _))
}

// What a run puts on the paper.
pub spec fn ink_of(run: Run) -> [u8] {
  match run {
    :words(text) | :filled(text, _) => text.bytes
    :gap(_, _) => []
  }
}

// The paragraph as it's printed, or none if it has a gap.
pub fn Paragraph.finished_text(self) -> Text? {
  claim (result is none) == any run in @runs { run is :gap(_, _) }

  // All the words and filled blanks are there, in order, with nothing added.
  claim if result is some(text) { text.bytes == @runs.flat_map(run => ink_of(run)) }

  var finished = ""
  for run in @runs {
    match run {
      :words(text) | :filled(text, _) => finished.add(text)
      :gap(_, _) => return none
    }
  }

  finished
}

// A letter with no paragraphs would be a blank page, so it isn't complete.
pub fn Letter.is_complete(self) -> Bool {
  claim result
    == (@paragraphs.size > 0 and every paragraph in @paragraphs {
      paragraph.doubt is none and every run in paragraph.runs { run is :words(_) | :filled(_, _) }
    })

  not @paragraphs.is_empty() and @paragraphs.all(paragraph => paragraph.is_complete())
}

// Whether the letter may be approved: it's complete, and all of its wordings have been read.
pub fn is_fit(letter: Letter, proofread: [Wording]) -> Bool {
  claim result
    == (letter.is_complete()
      and every paragraph in letter.paragraphs { proofread.has(paragraph.wording) })

  letter.is_complete() and letter.paragraphs.all(paragraph => proofread.has(paragraph.wording))
}

pub fn Letter.contains(self, passage: Int) -> Bool {
  claim result == any paragraph in @paragraphs { paragraph.wording.passage == passage }

  @paragraphs.any(paragraph => paragraph.wording.passage == passage)
}

pub fn Letter.wordings(self) -> List<Wording> { @paragraphs.map(paragraph => paragraph.wording) }

pub fn Letter.shows(self, wording: Wording) -> Bool {
  claim result == any paragraph in @paragraphs { paragraph.wording == wording }

  @paragraphs.any(paragraph => paragraph.wording == wording)
}

// Each gap is listed once, however often it comes up.
pub fn Letter.gaps(self) -> List<Gap> {
  var gaps = List<Gap>()
  for paragraph in @paragraphs {
    if paragraph.doubt is some(gap) and not gaps.has(gap) { gaps.push(gap) }
    for run in paragraph.runs {
      if run is :gap(gap, _) and not gaps.has(gap) { gaps.push(gap) }
    }
  }

  gaps
}
