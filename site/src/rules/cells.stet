// What a cell of the member table says.
import decimal { Unbounded }
import unicode

// A spreadsheet puts these in a cell whose formula went wrong. Its other errors end in ! or ?.
const unmarked_errors: List<Text> = ["#N/A", "#NV", "#N/D", "#N/B", "#I/T", "#Н/Д", "#GETTING_DATA"]

const currency_signs: List<Text> = ["£", "$", "€", "¥"]

// Unicode calls these symbols, but they show nothing.
const braille_blank = '\u{2800}'
const lost_picture = '\u{fffc}'

// A row can be short of a column, such as one that has just been added, and is empty there.
pub fn cell_at(cells: [Text], column: Int) -> Str { cells.get(column) else "" }

// Whether the text would leave a mark on paper.
pub fn has_ink(text: Str) -> Bool {
  for character in text.chars {
    if not is_invisible(character) { return true }
  }

  false
}

fn is_invisible(character: Char) -> Bool {
  character.is_space()
    or character.is_unsafe_to_print()
    or unicode.is_default_ignorable(character)
    or character == braille_blank
    or character == lost_picture
}

// The text as it looks in the member table, with nothing invisible and one space between its words.
pub fn as_seen(text: Str) -> Text {
  shown =
    unicode.split_where(text, character => is_invisible(character) and not character.is_space())
  unicode.words(shown.join("")).join(" ")
}

pub fn without_blank_end(text: Str) -> Str { unicode.split_suffix_where(text, is_invisible).0 }

// The cell with each line break written as \n. Some databases export one as a vertical tab.
pub fn with_plain_breaks(cell: Str) -> Text {
  if has_plain_breaks(cell) { return cell }
  unicode.split_where(cell.replace("\r\n", "\n"), is_other_break).join("\n")
}

pub fn has_plain_breaks(cell: Str) -> Bool {
  for character in cell.chars {
    if is_other_break(character) { return false }
  }

  true
}

fn is_other_break(character: Char) -> Bool {
  character is '\r' | '\u{b}' | '\u{c}' | '\u{85}' | '\u{2028}' | '\u{2029}'
}

pub fn is_error(text: Str) -> Bool {
  cell = unicode.trim_where(text, is_invisible)

  // LibreOffice numbers its errors, as in "Err:502".
  if cell.strip_prefix("Err:") is some(code) { return code.size == 3 and is_digits(code) }
  if not cell.starts_with("#") { return false }
  if cell.ends_with("!") or cell.ends_with("?") { return is_one_word_in_capitals(cell) }

  // A date or a number that's too wide for its column is copied as a row of hashes.
  unmarked_errors.has(cell) or (cell.size > 1 and cell.bytes.all(byte => byte == '#'))
}

// As in "#DIV/0!", "#BEZUG!" and "#¿NOMBRE?".
fn is_one_word_in_capitals(text: Str) -> Bool {
  characters = text.chars.list()
  characters.any(unicode.is_letter)
    and not characters.any(it => unicode.is_lower(it) or it.is_space())
}

fn is_digits(text: Str) -> Bool { text.bytes.all(byte => byte.is_digit()) }

// Reads a number such as 3, -12.5 or £1,200.00. A guess could put a member in the wrong group, so
// "2E1", which may be a code, isn't one, and nor is "€1.200", which may be over a thousand.
pub fn read_number(cell: Str) -> Unbounded? {
  number = try read_loosely(cell)
  if has_letter(cell) or may_have_thousands_point(cell) { none } else { number }
}

fn has_letter(cell: Str) -> Bool { cell.chars.list().any(unicode.is_letter) }

fn may_have_thousands_point(cell: Str) -> Bool {
  fraction = cell.cut('.').1 else return false
  fraction.bytes.count(byte => byte.is_digit()) == 3
    and currency_signs.any(currency => cell.contains(currency))
}

// As "0,00" is, which looks like a number but can't be read as one.
pub fn is_unclear_number(cell: Str) -> Bool {
  read_number(cell) is none and read_number(cell.replace(",", "").replace(".", "")) is not none
}

// Takes any point for a decimal point, and an E for an exponent. A comma has to be between
// thousands.
pub fn read_loosely(cell: Str) -> Unbounded? {
  sign = if unspaced(cell).starts_with("-") { "-" } else { "" }
  var amount = unspaced(cell).trim_prefix("-")
  for currency in currency_signs { amount = amount.trim_prefix(currency).trim_suffix(currency) }

  (whole, fraction) = unspaced(amount).cut('.')
  if whole.has(',') and not is_in_thousands(whole) { return none }
  decimals = if fraction is some(digits) { ".{digits}" } else { "" }
  Unbounded.read("{sign}{whole.replace(",", "")}{decimals}")
}

// The text without any kind of space at its ends, even one that has no width.
fn unspaced(text: Str) -> Str {
  unicode.trim_where(text, it => it.is_space() or it is '\u{200b}' | '\u{feff}')
}

fn is_in_thousands(whole: Str) -> Bool {
  groups = whole.trim_prefix("-").trim_prefix("+").split(',').list()

  // "0,500" can only be a half, written with a decimal comma.
  if groups[0].starts_with("0") or not groups.all(group => is_digits(group)) { return false }
  1 <= groups[0].size <= 3 and groups[1..].all(group => group.size == 3)
}
