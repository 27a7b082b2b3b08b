// Which way a letter's words run. That's up to the writer, and never to what fills a blank.
import unicode
import ./letters { Letter, Paragraph, Passage, Run }
import ./mapping { Mapping }

// These are HTML's names for left to right, and right to left.
pub type Direction = ltr | rtl

// A paragraph with no letter of its own follows the first that has one.
pub fn of_paragraphs(letter: Letter) -> List<Direction> {
  claim result.size == letter.paragraphs.size and every at, paragraph in letter.paragraphs {
    if own_direction(paragraph) is some(its_own) { result[at] == its_own }
  }

  own = letter.paragraphs.map(own_direction)
  usual = own.filter_map(it => it).first() else :ltr
  own.map(it => it else usual)
}

// The way of the first letter outside braces.
fn own_direction(paragraph: Paragraph) -> Direction? {
  paragraph.runs.map(direction_in).filter_map(it => it).first()
}

fn direction_in(run: Run) -> Direction? {
  :words(text) = run else return none
  for character in text.chars {
    if unicode.is_letter(character) { return direction_of(character) }
  }

  none
}

// Nobody's cells turn a passage round from how it ran in the sample.
pub proof fn cells_turn_no_passage(
  passage: Passage,
  mapping: Mapping,
  sample: [Text],
  other: [Text],
) {
  spec seen = passage.paragraph(mapping, sample)
  spec unseen = passage.paragraph(mapping, other)
  claim if seen.wording == unseen.wording { own_direction(seen) == own_direction(unseen) }

  if seen.wording == unseen.wording {
    prove passage.pieces_for(mapping, sample) == passage.pieces_for(mapping, other)
    prove seen.runs.map(direction_in) == unseen.runs.map(direction_in)
  }
}

// Unicode sets these ranges aside for Hebrew, Arabic and the other scripts that run their way.
table direction_of(character: Char) -> Direction {
  '\u{590}'..='\u{8ff}'     => :rtl
  '\u{fb1d}'..='\u{fdff}'   => :rtl
  '\u{fe70}'..='\u{feff}'   => :rtl
  '\u{10800}'..='\u{10fff}' => :rtl
  '\u{1e800}'..='\u{1efff}' => :rtl
  else                      => :ltr
}

// A paragraph that all runs from left to right stays in order, with no need to keep its fills
// apart.
pub fn may_reorder(paragraph: Paragraph, direction: Direction) -> Bool {
  direction == :rtl
    or paragraph.runs.any(run => run is :words(text) | :filled(text, _) and may_turn(text))
}

// Whether the text has anything that runs from right to left, or a control of direction.
fn may_turn(text: Str) -> Bool {
  for character in text.chars {
    if character is '\n' | '\t' { continue }
    if direction_of(character) == :rtl or character.is_unsafe_to_print() { return true }
  }

  false
}

const isolate_end = "\u{2069}"

// The text to draw in a <bdi>, which a browser keeps apart as one of Unicode's isolates. A cell can
// have unseen characters that would end that early or leave it open, and so move the words after
// it.
pub fn contained(fill: Str) -> Text {
  var drawn = "", open = 0
  for character in fill.chars {
    match character {
      '\u{2066}'..='\u{2068}' => open += 1
      '\u{2069}' if open == 0 => continue
      '\u{2069}' => open -= 1
      '\n' => drawn.add(isolate_end.repeat(replace(edit open, 0)))
      // These break through every isolate, though they start no new line.
      '\t' | '\r' | '\u{1c}'..='\u{1f}' | '\u{85}' | '\u{2029}' => {
        drawn.push(' ')
        continue
      }
      else => {}
    }

    drawn.push_char(character)
  }

  drawn + isolate_end.repeat(open)
}
