// An old save marks a letter as printed, but doesn't record what it said. The page that made it
// read numbers loosely, so today's letter may not be the one that was printed.
import ./cells { as_seen, read_loosely }
import ./conditions { Condition, Rule }
import ./letters { Passage }
import ./mapping { Mapping }

// The paragraphs that the old page printed, given that it found the letter complete.
pub fn printed_paragraphs(passages: [Passage], mapping: Mapping, cells: [Text]) -> List<Text>? {
  var printed = List<Text>()
  for passage in passages {
    pieces = passage.template.pieces
    if pieces.is_empty() or not was_met(passage.condition, mapping, cells) { continue }
    var paragraph = passage.paragraph(mapping, cells)
    for at, piece in pieces {
      :plural(blank, one, many) = piece else continue
      count = try mapping.value(blank, cells)
      words = if (try read_loosely(count)).int() == 1 { one } else { many }
      paragraph.runs[at] = :words(words.replace("#", count))
    }

    printed.push(try paragraph.finished_text())
  }

  printed
}

fn was_met(condition: Condition, mapping: Mapping, cells: [Text]) -> Bool {
  answers = condition.rules.map(rule => said_yes(rule, mapping, cells))
  not answers.has(false) or (condition.joiner == :any_of and answers.has(true))
}

fn said_yes(rule: Rule, mapping: Mapping, cells: [Text]) -> Bool {
  cell = mapping.value(rule.blank, cells) else return false
  today = Condition { rules: [rule] }.judge(mapping, cells)
  match (rule.test, compare_loosely(cell, rule.value)) {
    (:equals, some(order)) => order == 0
    (:differs, some(order)) => order != 0
    (:above, some(order)) => order > 0
    (:at_least, some(order)) => order >= 0
    (:below, some(order)) => order < 0
    (:at_most, some(order)) => order <= 0
    (:differs, none) => today is :yes | :unsure(:not_a_number(_))
    else => today == :yes
  }
}

fn compare_loosely(cell: Str, value: Str) -> Int? {
  limit = try read_loosely(as_seen(value))
  (try read_loosely(as_seen(cell))).compare(limit)
}
