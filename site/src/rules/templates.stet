// The little language that a passage is written in:
//
//     {First name}                   a blank
//     {First name | friend}          a blank with a fallback
//     {Boats: your boat / # boats}   a plural, in which # is the number
import unicode
import ./cells { has_ink }

// Two blanks with the same key are the same blank, however they're capitalized.
pub type Blank { pub readonly name: Text, pub readonly key: Text }

pub fn Blank.new(name: Str) -> Blank {
  Blank { name: unicode.trim(name), key: unicode.name_key(name) }
}

pub Blank is Shown {
  fn text(self) -> Text { @name }
}

pub Blank is FromText {
  fn read(text: Str) -> Blank? { Blank(text) }
}

pub type Piece =
  | words(Text)
  | blank(Blank)
  | fallback(blank: Blank, words: Text)
  | plural(blank: Blank, one: Text, many: Text)
  // Braces that can't be read. They were probably meant as a blank, so they're never printed.
  | slip(Text)

// A line that holds one plain blank, and nothing else that shows. Lines are numbered from 0.
pub data LoneBlank { line: Size, blank: Blank }

pub type Template {
  pub readonly source: Text,
  pub readonly pieces: List<Piece>,
  pub readonly lone_blanks: List<LoneBlank>,
}

pub fn Template.new(source: Str) -> Template {
  claim every piece in result.pieces { hides_no_blank(piece) }

  var lone_blanks = List<LoneBlank>()
  for line, text in source.split('\n').list() {
    if lone_blank(text) is some(blank) { lone_blanks.push(LoneBlank { line, blank }) }
  }

  Template { source, pieces: parse(source.trim()), lone_blanks }
}

fn lone_blank(line: Str) -> Blank? {
  shown = parse(line).filter(piece => piece is not :words(text) or has_ink(text))
  if shown is [:blank(blank)] { blank } else { none }
}

// The pieces of the passage, had it been written without these lines.
pub fn Template.pieces_without(self, lines: [Size]) -> List<Piece> {
  if lines.is_empty() { return @pieces }
  var kept = List<Str>()
  for line, text in @source.split('\n').list() {
    if not lines.has(line) { kept.push(text) }
  }

  parse(kept.join("\n").trim())
}

// No brace passes as words to be printed, even inside a fallback or a plural.
pub spec fn hides_no_blank(piece: Piece) -> Bool {
  match piece {
    :words(words) | :fallback(_, words) => has_no_brace(words.bytes)
    :plural(_, one, many) => has_no_brace(one.bytes) and has_no_brace(many.bytes)
    :blank(_) | :slip(_) => true
  }
}

pub spec fn has_no_brace(text: [u8]) -> Bool {
  every byte in text { byte != '{' and byte != '}' }
}

// Whether any braces are at the very ends.
spec fn is_one_piece(text: [u8]) -> Bool {
  every at in 1..text.size - 1 { text[at] != '{' and text[at] != '}' }
}

// A template is saved as what was typed.
pub Template is Shown {
  fn text(self) -> Text { @source }
}

pub Template is FromText {
  fn read(text: Str) -> Template? { Template(text) }
}

pub fn Template.blanks(self) -> List<Blank> {
  claim every piece in @pieces {
    if piece is :blank(blank) | :fallback(blank, _) | :plural(blank, _, _) { result.has(blank) }
  }

  @pieces.filter_map(piece => match piece {
    :blank(blank) | :fallback(blank, _) | :plural(blank, _, _) => some(blank)
    :words(_) | :slip(_) => none
  })
}

pub fn Template.slips(self) -> List<Text> {
  @pieces.filter_map(piece => if piece is :slip(text) { some(text) } else { none })
}

const braces = ascii_set(`{}`)
const blank_enders = ascii_set("\{}\n")

fn parse(source: Str) -> List<Piece> {
  claim every piece in result { hides_no_blank(piece) }

  var pieces = List<Piece>(), rest = source
  while not rest.is_empty() {
    size = first_piece_size(rest)
    pieces.push(parse_piece(rest[..size]))
    rest = rest[size..]
  }

  pieces
}

// A brace that's never closed spoils only the rest of its line, or as far as the next blank.
fn first_piece_size(text: Str) -> Int {
  claim 0 <= result <= text.size and is_one_piece(text.bytes[..result])

  if text.starts_with(`}`) { return 1 }
  if not text.starts_with(`{`) { return text.find_in(braces) else text.size }
  end = 1 + (text[1..].find_in(blank_enders) else return text.size)
  if text[end] == '}' { end + 1 } else { end }
}

fn parse_piece(text: Str) -> Piece {
  claim if is_one_piece(text.bytes) { hides_no_blank(result) }

  if text.find_in(braces) is none { return :words(text) }
  parse_blank(text) else :slip(text)
}

fn parse_blank(text: Str) -> Piece? {
  claim if is_one_piece(text.bytes) and result is some(piece) { hides_no_blank(piece) }

  inside = try (try text.strip_prefix(`{`)).strip_suffix(`}`)
  (name, rest) = inside.cut_in(ascii_set("|:"))
  if not is_written(name) { return none }
  words = rest else return :blank(Blank(name))
  if inside[name.size] == '|' { return :fallback(Blank(name), try inked(words)) }

  [one, many] = words.split('/').list() else return none
  :plural(Blank(name), try inked(one), try inked(many))
}

fn inked(words: Str) -> Text? {
  claim if has_no_brace(words.bytes) and result is some(kept) { has_no_brace(kept.bytes) }

  if is_written(words) { unicode.trim(words) } else { none }
}

// This is laxer than `has_ink`, since a saved passage has to be read as it always was. Whether the
// words would show on paper is tested when their blank is filled.
fn is_written(text: Str) -> Bool {
  for character in text.chars {
    if not character.is_space() and not unicode.is_default_ignorable(character) { return true }
  }

  false
}

// If the caret is in the name of a blank that isn't closed yet, returns the name so far.
pub fn blank_being_typed(source: Str, caret: Int) -> Text? {
  typed = try (try source.slice(0, caret)).cut_last('{').1
  if typed.find_in(ascii_set("}|:\n")) is not none { return none }
  rest = source[caret..]
  if rest.find_in(blank_enders) is some(end) and rest[end] == '}' { return none }
  typed
}
