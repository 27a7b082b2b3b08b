// The little language that a passage is written in:
//
//     {First name}                   a blank
//     {First name | friend}          a blank with a fallback
//     {Boats: your boat / # boats}   a plural, in which # is the number
import unicode
import ./cells { has_ink }

// Two blanks with the same key are the same blank, however they're capitalized.
pub type Blank { pub readonly name: Text, pub readonly key: Text }

pub fn Blank.new(name: Str) -> Blank {
  Blank { name: unicode.trim(name), key: unicode.name_key(name) }
}

pub Blank is Shown {
  fn text(self) -> Text { @name }
}

pub Blank is FromText {
  fn read(text: Str) -> Blank? { Blank(text) }
}

pub type Piece =
  | words(Text)
  | blank(Blank)
  | fallback(blank: Blank, words: Text)
  | plural(blank: Blank, one: Text, many: Text)
  // Braces that can't be read. They were probably meant as a blank, so they're never printed.
  | slip(Text)

// A line that holds one plain blank, and nothing else that shows. Lines are numbered from 0.
pub data LoneBlank { line: Size, blank: Blank }

pub type Template {
  pub readonly source: Text,
  pub readonly pieces: List<Piece>,
  pub readonly lone_blanks: List<LoneBlank>,
}
  claim @pieces == parse(@source.trim())
  // A lone blank is written on its line, and is one of the passage's pieces. No line has two.
  claim every lone in @lone_blanks {
    lines = @source.bytes.parts('\n')
    lone.line < lines.size
      and has_plain_blank(lines[lone.line], lone.blank)
      and @pieces.has(:blank(lone.blank))
  }
  claim every one in @lone_blanks {
    every other in @lone_blanks { one.line != other.line or one == other }
  }

pub fn Template.new(source: Str) -> Template {
  claim result.source == source and every piece in result.pieces { hides_no_blank(piece) }

  var lone_blanks = List<LoneBlank>()
  for line, text in source.split('\n').list() {
    invariant every lone in lone_blanks {
      lone.line < line and has_plain_blank(source.bytes.parts('\n')[lone.line], lone.blank)
    }

    if lone_blank(text) is some(blank) { lone_blanks.push(LoneBlank { line, blank }) }
  }

  prove every lone in lone_blanks { has_plain_blank(source.trim().bytes, lone.blank) } by {
    parts_rejoin(source.bytes, source.bytes.parts('\n'), "\n")
    joining_keeps_blank(source.bytes.parts('\n'), lone.line, lone.blank)
    trimming_keeps_blank(source.bytes, lone.blank)
  }

  Template { source, pieces: parse(source.trim()), lone_blanks }
}

fn lone_blank(line: Str) -> Blank? {
  claim if result is some(blank) { has_plain_blank(line.bytes, blank) }

  shown = parse(line).filter(piece => piece is not :words(text) or has_ink(text))
  if shown is [:blank(blank)] { blank } else { none }
}

// The pieces of the passage, had it been written without these lines.
pub fn Template.pieces_without(self, lines: [Size]) -> List<Piece> {
  claim every piece in result { hides_no_blank(piece) }
  claim every plain: Text {
    if plain.bytes == without_lines(@source.bytes, lines) and Template(plain) returns template {
      result == template.pieces
    }
  }

  // Leaving out some lines loses none of the blanks that are alone on other lines.
  claim every lone in @lone_blanks { lines.has(lone.line) or result.has(:blank(lone.blank)) }

  prove if lines.is_empty() { without_lines(@source.bytes, lines) == @source.bytes } by {
    spec all = @source.bytes.parts('\n')
    prove kept_lines(all, all.size, lines) == all
  }

  if lines.is_empty() { return @pieces }
  var kept = List<Str>()
  for line, text in @source.split('\n').list() {
    invariant kept.map(it => it.bytes) == kept_lines(@source.bytes.parts('\n'), line, lines)
    invariant every lone in @lone_blanks {
      lone.line >= line
        or lines.has(lone.line)
        or any one in kept { has_plain_blank(one.bytes, lone.blank) }
    }

    if not lines.has(line) { kept.push(text) }
  }

  rewritten = kept.join("\n")
  prove rewritten.bytes == without_lines(@source.bytes, lines)
  prove every lone in @lone_blanks {
    every at, one in kept {
      if has_plain_blank(one.bytes, lone.blank) {
        has_plain_blank(rewritten.trim().bytes, lone.blank)
      }
    }
  } by {
    joining_keeps_blank(kept.map(it => it.bytes), at, lone.blank)
    trimming_keeps_blank(rewritten.bytes, lone.blank)
  }

  parse(rewritten.trim())
}

spec fn without_lines(text: [u8], lines: [Size]) -> [u8] {
  all = text.parts('\n')
  kept_lines(all, all.size, lines).join("\n")
}

// Those of the first `count` lines that aren't left out.
spec fn kept_lines(all: [[u8]], count: Int, lines: [Size]) -> [[u8]] {
  range_list(0, count).filter(at => every line in lines { line != at }).map(at => all[at])
}

// No brace passes as words to be printed, even inside a fallback or a plural. Nor does a plural
// print a bar, which was meant to start a fallback.
pub spec fn hides_no_blank(piece: Piece) -> Bool {
  match piece {
    :words(words) | :fallback(_, words) => has_no_brace(words.bytes)
    :plural(_, one, many) => has_no_brace(one.bytes)
      and has_no_brace(many.bytes)
      and not one.bytes.has('|')
      and not many.bytes.has('|')
    :blank(_) | :slip(_) => true
  }
}

pub spec fn has_no_brace(text: [u8]) -> Bool {
  every byte in text { byte != '{' and byte != '}' }
}

// Whether any braces are at the very ends.
spec fn is_one_piece(text: [u8]) -> Bool {
  every at in 1..text.size - 1 { text[at] != '{' and text[at] != '}' }
}

// A template is saved as what was typed.
pub Template is Shown {
  fn text(self) -> Text { @source }
}

pub Template is FromText {
  fn read(text: Str) -> Template? { Template(text) }
}

pub fn Template.blanks(self) -> List<Blank> {
  claim every piece in @pieces {
    if piece is :blank(blank) | :fallback(blank, _) | :plural(blank, _, _) { result.has(blank) }
  }

  @pieces.filter_map(piece => match piece {
    :blank(blank) | :fallback(blank, _) | :plural(blank, _, _) => some(blank)
    :words(_) | :slip(_) => none
  })
}

pub fn Template.slips(self) -> List<Text> {
  @pieces.filter_map(piece => if piece is :slip(text) { some(text) } else { none })
}

const braces = ascii_set(`{}`)
const blank_enders = ascii_set("\{}\n")

fn parse(source: Str) -> List<Piece> {
  claim every piece in result { hides_no_blank(piece) }
  claim every blank: Blank {
    result.has(:blank(blank)) == has_plain_blank(source.bytes, blank)
  }

  var pieces = List<Piece>(), rest = source
  while not rest.is_empty() {
    invariant rest.size <= source.size and rest.bytes == source.bytes[source.size - rest.size..]
    invariant every blank: Blank {
      pieces.has(:blank(blank))
        == any at in 0..source.size - rest.size { has_plain_blank_at(source.bytes, blank, at) }
    }

    size = first_piece_size(rest)
    spec start = source.size - rest.size
    piece = parse_piece(rest[..size])
    prove appears_at(source.bytes, rest[..size].bytes, start)
    prove if piece is :blank(blank) {
      is_braced(rest[..size].bytes) and has_plain_blank_at(source.bytes, blank, start)
    }

    // No blank starts inside another piece, so none is passed over.
    prove every blank: Blank {
      every at in start + 1..start + size { not has_plain_blank_at(source.bytes, blank, at) }
    }

    pieces.push(piece)
    rest = rest[size..]
  }

  pieces
}

// A brace that's never closed spoils only the rest of its line, or as far as the next blank.
fn first_piece_size(text: Str) -> Int {
  claim 0 <= result <= text.size and is_one_piece(text.bytes[..result])
  claim every at in 1..result { text[at] != '{' }
  claim every end in 2..=text.size {
    is_braced(text.bytes[..end]) == (end == result and text[0] == '{' and text[end - 1] == '}')
  }

  if text.starts_with(`}`) { return 1 }
  if not text.starts_with(`{`) { return text.find_in(braces) else text.size }
  end = 1 + (text[1..].find_in(blank_enders) else return text.size)
  if text[end] == '}' { end + 1 } else { end }
}

fn parse_piece(text: Str) -> Piece {
  claim if is_one_piece(text.bytes) { hides_no_blank(result) }

  if text.find_in(braces) is none { return :words(text) }
  parse_blank(text) else :slip(text)
}

fn parse_blank(text: Str) -> Piece? {
  claim if is_one_piece(text.bytes) and result is some(piece) { hides_no_blank(piece) }

  inside = try (try text.strip_prefix(`{`)).strip_suffix(`}`)
  (name, rest) = inside.cut_in(ascii_set("|:"))
  if not is_written(name) { return none }
  words = rest else return :blank(Blank(name))
  if inside[name.size] == '|' { return :fallback(Blank(name), try inked(words)) }

  if words.has('|') { return none }
  [one, many] = words.split('/').list() else return none
  :plural(Blank(name), try inked(one), try inked(many))
}

fn inked(words: Str) -> Text? {
  claim if has_no_brace(words.bytes) and result is some(kept) { has_no_brace(kept.bytes) }
  claim if not words.bytes.has('|') and result is some(kept) { not kept.bytes.has('|') }

  if is_written(words) { unicode.trim(words) } else { none }
}

// This is laxer than `has_ink`, since a saved passage has to be read as it always was. Whether the
// words would show on paper is tested when their blank is filled.
fn is_written(text: Str) -> Bool {
  for character in text.chars {
    if not character.is_space() and not unicode.is_default_ignorable(character) { return true }
  }

  false
}

// If the caret is in the name of a blank that isn't closed yet, returns the name so far.
pub fn blank_being_typed(source: Str, caret: Int) -> Text? {
  typed = try (try source.slice(0, caret)).cut_last('{').1
  if typed.find_in(ascii_set("}|:\n")) is not none { return none }
  rest = source[caret..]
  if rest.find_in(blank_enders) is some(end) and rest[end] == '}' { return none }
  typed
}

spec fn is_braced(text: [u8]) -> Bool {
  text.size >= 2
    and text[0] == '{'
    and text[text.size - 1] == '}'
    and is_one_piece(text)
    and not text.has('\n')
}

spec fn has_plain_blank_at(text: [u8], blank: Blank, at: Int) -> Bool {
  any written: Text {
    is_braced(written.bytes)
      and appears_at(text, written.bytes, at)
      and parse_piece(written) == :blank(blank)
  }
}

// Whether the text has the blank with no fallback and no plural. The lemmas below show that it
// still does among other lines, and once it's trimmed.
spec fn has_plain_blank(text: [u8], blank: Blank) -> Bool {
  any at in 0..text.size { has_plain_blank_at(text, blank, at) }
}

proof fn blank_in_part(whole: [u8], part: [u8], start: Int, blank: Blank) {
  require appears_at(whole, part, start)
  claim if has_plain_blank(part, blank) { has_plain_blank(whole, blank) }

  prove every at in 0..part.size {
    if has_plain_blank_at(part, blank, at) { has_plain_blank_at(whole, blank, start + at) }
  }
}

proof fn joining_keeps_blank(lines: [[u8]], line: Int, blank: Blank) {
  require 0 <= line < lines.size
  claim if has_plain_blank(lines[line], blank) { has_plain_blank(lines.join("\n"), blank) }

  if lines.size > 1 {
    spec last = lines.size - 1
    if line < last {
      joining_keeps_blank(lines[..last], line, blank)
    } else {
      blank_in_part(lines.join("\n"), lines[last], lines[..last].join("\n").size + 1, blank)
    }
  }
}

proof fn trimming_keeps_blank(text: [u8], blank: Blank) {
  claim if has_plain_blank(text, blank) { has_plain_blank(text.trim(), blank) }

  spec start = text.size - text.trim_start().size
  prove appears_at(text, text.trim(), start)
  prove every at in 0..text.size {
    if text[at] == '{' or text[at] == '}' { start <= at < start + text.trim().size }
  }

  prove every at in 0..text.size {
    if has_plain_blank_at(text, blank, at) { has_plain_blank_at(text.trim(), blank, at - start) }
  }
}
