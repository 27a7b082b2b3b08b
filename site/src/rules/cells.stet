// What a cell of the member table says.
import decimal { Unbounded }
import unicode

// A spreadsheet puts these in a cell whose formula went wrong.
const spreadsheet_errors: List<Text> = [
  "#N/A", "#REF!", "#VALUE!", "#DIV/0!", "#NAME?", "#NUM!", "#NULL!", "#ERROR!", "#SPILL!",
]

const currency_signs: List<Text> = ["£", "$", "€", "¥"]

// Whether the text would leave a mark on paper.
pub fn has_ink(text: Str) -> Bool {
  for character in text.chars {
    if not character.is_space() and not unicode.is_default_ignorable(character) { return true }
  }

  false
}

pub fn is_error(cell: Str) -> Bool { cell.starts_with("#") and spreadsheet_errors.has(cell) }

// Reads a number such as 3, -12.5 or £1,200.00. A comma has to be between thousands, since to
// guess at "12,50" could put a member in the wrong group.
pub fn read_number(cell: Str) -> Unbounded? {
  sign = if cell.trim().starts_with("-") { "-" } else { "" }
  var amount = cell.trim().trim_prefix("-")
  for currency in currency_signs { amount = amount.trim_prefix(currency).trim_suffix(currency) }

  (whole, fraction) = amount.trim().cut('.')
  if whole.has(',') and not is_in_thousands(whole) { return none }
  decimals = if fraction is some(digits) { ".{digits}" } else { "" }
  Unbounded.read("{sign}{whole.replace(",", "")}{decimals}")
}

fn is_in_thousands(whole: Str) -> Bool {
  groups = whole.split(',').list()
  1 <= groups[0].size <= 3 and groups[1..].all(group => group.size == 3)
}
