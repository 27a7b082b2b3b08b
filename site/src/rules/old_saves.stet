// Older pages printed a plural with a bar in it, and the oldest read numbers loosely. So a letter
// that one marked as printed may not be the one that its member gets today.
import unicode
import ./cells { as_seen, read_loosely }
import ./conditions { Condition, Rule }
import ./letters { Passage }
import ./mapping { Mapping }
import ./templates { Blank, Piece }

// The paragraphs that the old page printed, or none if it found the letter incomplete.
pub fn printed_paragraphs(
  passages: [Passage],
  mapping: Mapping,
  cells: [Text],
  has_strict_numbers: Bool = false,
) -> List<Text>? {
  var printed = List<Text>()
  for passage in passages {
    pieces = passage.pieces_for(mapping, cells)
    if pieces.is_empty() { continue }
    is_met = if has_strict_numbers {
      answer(passage.condition, mapping, cells)
    } else {
      was_met(passage.condition, mapping, cells)
    }

    if not (try is_met) { continue }
    var paragraph = passage.paragraph(mapping, cells)
    for at, piece in pieces {
      :plural(blank, one, many) = as_read_then(piece) else continue
      count = try mapping.value(blank, cells)
      words = if (try read_loosely(count)).int() == 1 { one } else { many }
      paragraph.runs[at] = :words(words.replace("#", count))
    }

    printed.push(try paragraph.finished_text())
  }

  if printed.is_empty() { none } else { printed }
}

fn as_read_then(piece: Piece) -> Piece {
  :slip(text) = piece else return piece
  (name, some(words)) = text.trim_prefix(`{`).trim_suffix(`}`).cut(':') else return piece
  [one, many] = words.split('/').list() else return piece
  if words.has('|') { :plural(Blank(name), unicode.trim(one), unicode.trim(many)) } else { piece }
}

fn answer(condition: Condition, mapping: Mapping, cells: [Text]) -> Bool? {
  verdict = condition.judge(mapping, cells)
  if verdict is :unsure(_) { none } else { verdict == :yes }
}

fn was_met(condition: Condition, mapping: Mapping, cells: [Text]) -> Bool? {
  answers = condition.rules.map(rule => old_answer(rule, mapping, cells))
  decisive = condition.joiner == :any_of
  if answers.has(decisive) { return decisive }
  if answers.has(none) { none } else { answers.is_empty() or not decisive }
}

fn old_answer(rule: Rule, mapping: Mapping, cells: [Text]) -> Bool? {
  cell = try mapping.value(rule.blank, cells)
  match rule.test {
    :above => (try compare_loosely(cell, rule.value)) > 0
    :at_least => (try compare_loosely(cell, rule.value)) >= 0
    :below => (try compare_loosely(cell, rule.value)) < 0
    :at_most => (try compare_loosely(cell, rule.value)) <= 0
    :equals | :differs if compare_loosely(as_seen(cell), as_seen(rule.value)) == 0 =>
      rule.test == :equals
    else => match Condition { rules: [rule] }.judge(mapping, cells) {
      :yes => true
      :no => false
      :unsure(:not_a_number(_)) => rule.test == :differs
      :unsure(_) => none
    }
  }
}

fn compare_loosely(cell: Str, value: Str) -> Int? {
  limit = try read_loosely(value)
  (try read_loosely(cell)).compare(limit)
}
