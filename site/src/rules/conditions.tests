fn rule(test: Test, value: Str = "") -> Rule { Rule { blank: Blank("Owed"), test, value } }

fn judged(rules: [Rule], cell: Str, joiner: Joiner = :all_of) -> Verdict {
  Condition { rules, joiner }.judge(Mapping(["Owed"]), [cell])
}

test "words are compared without their capitals, and numbers by their value" {
  expect judged([rule(:equals, "junior ")], "JUNIOR") == :yes
  expect judged([rule(:equals, "0")], "£0.00") == :yes
  expect judged([rule(:equals, "Junior")], each("", "Juniors")) == :no
  expect judged([rule(:differs, "Junior")], "") == :yes
  expect judged([rule(:differs, "Junior")], "junior") == :no
  expect judged([rule(:contains, "BAR")], "the bar rota") == :yes
  expect judged([rule(:contains, "the bar rota")], "bar") == :no
  expect judged([rule(:empty)], " ") == :yes
  expect judged([rule(:filled)], " ") == :no
}

fn passing(test: Test) -> List<Str> {
  ["9.99", "10", "£10.01"].filter(cell => judged([rule(test, "10")], cell) == :yes)
}

test "each comparison takes the right side of its limit" {
  expect passing(:above) == ["£10.01"]
  expect passing(:at_least) == ["10", "£10.01"]
  expect passing(:below) == ["9.99"]
  expect passing(:at_most) == ["9.99", "10"]
}

test "a rule that can't be judged says why" {
  owed = Blank("Owed")
  expect judged([rule(:above, "0")], "") == :unsure(:empty(owed))
  expect judged([rule(:above, "0")], "lots") == :unsure(:not_a_number(owed))
  expect judged([rule(:filled)], "#N/A") == :unsure(:spreadsheet_error(owed))
  expect judged([rule(:above, "ten")], "5") == :unsure(:unfinished_rule(owed))
  expect judged([rule(:equals)], "5") == :unsure(:unfinished_rule(owed))
  age = Blank("Age")
  expect judged([Rule { blank: age, test: :empty }], "5") == :unsure(:unmapped(age))
}

test "a sure rule settles a condition, wherever it stands" {
  expect judged([rule(:above, "0"), rule(:filled)], "") == :no
  expect judged([rule(:above, "0"), rule(:empty)], "", joiner: :any_of) == :yes
  expect judged([rule(:above, "0"), rule(:filled)], "lots") is :unsure(_)
  expect judged([rule(:above, "0"), rule(:empty)], "0", joiner: :any_of) == :no
}

test "no rules means everyone" {
  expect judged([], "", joiner: each(Joiner.all_of, Joiner.any_of)) == :yes
}

test "a condition reads as a sentence" {
  rules: List<Rule> = [rule(:empty, "left over"), rule(:below, "5")]
  expect Condition { rules, joiner: :any_of }.summary() == "If Owed is empty or Owed is less than 5"
}

test "a life member is one, whatever unseen characters came along with the paste" {
  cell = each("Life member\u{200b}", "Life\u{a0}member", "Life  member")
  expect judged([rule(:equals, "Life member")], cell) == :yes
}

test "an unseen character hides neither a number nor an error" {
  expect judged([rule(:differs, "0")], "\u{200e}£0.00") == :no
  expect judged([rule(:filled)], "#N/A\u{200b}") is :unsure(:spreadsheet_error(_))
}

const unseen: List<Text> = ["", "\u{200b}", "\u{ad}", "\u{202a}", "\u{feff}", "\u{1a}", "\u{fffc}"]
const gaps: List<Text> = [" ", "  ", "\u{a0}", "\u{202f}", "\n", " \u{200b} "]

// Spells the words another way, which looks the same in the member table.
fn disguised(words: Str, picks: [u8]) -> Text {
  var text = ""
  for at, character in words.chars.list() {
    pick = Int(picks.get(at) else 0)
    text.add(if character == ' ' { gaps[pick % gaps.size] } else { "{character}" })
    text.add(unseen[pick % unseen.size])
  }

  text
}

test "a rule goes by how the words look" (in_cell: List<u8>, in_rule: List<u8>) {
  (cell, value) = (each("a b", "ab", "a b c"), each("a b", "ab"))
  for (test, holds) in [
    (Test.equals, cell == value),
    (Test.differs, cell != value),
    (Test.contains, cell.contains(value)),
  ] {
    expect judged([rule(test, disguised(value, in_rule))], disguised(cell, in_cell))
      == if holds { :yes } else { :no }
  }
}

// Swaps the commas and the points, as much of Europe does.
fn continental(sum: Str) -> Text { sum.replace(",", "_").replace(".", ",").replace("_", ".") }

test "however a sum is written, no rule is wrong about it" (thousands: u8, units: u16, pick: u8) {
  (whole, cents) = (Int(thousands) * 1000 + Int(units), Int(pick) % 100)
  grouped = whole.with_commas()
  for (sum, is_whole) in [
    ("€{grouped}", true),
    ("{grouped} €", true),
    ("{whole}.{cents.zero_pad(2)}", cents == 0),
    ("€{grouped}.{cents.zero_pad(2)}", cents == 0),
  ] {
    for (test, holds) in [
      (Test.equals, is_whole),
      (Test.differs, not is_whole),
      (Test.above, not is_whole),
      (Test.at_least, true),
      (Test.below, false),
      (Test.at_most, is_whole),
    ] {
      right: Verdict = if holds { :yes } else { :no }
      expect judged([rule(test, "{whole}")], sum) == right
      expect judged([rule(test, "{whole}")], continental(sum))
        == if continental(sum) == sum { right } else { :unsure(:not_a_number(Blank("Owed"))) }
    }
  }
}

test "only a comparison with a number is put in doubt by commas and points" {
  expect judged([rule(:equals, "0,00")], "0,00") == :yes
  expect judged([rule(:equals, each("waived", "€1.200"))], each("0,00", "1.2")) == :no
  expect judged([rule(:differs, "0")], each("", ".", "...", "n.a.", "1,e3")) == :yes
  expect judged([rule(:differs, "\u{200e}0")], each("1.2.3", "0,00\u{a0}€"))
    is :unsure(:not_a_number(_))
}

test "a rule's own number is read as a cell's is" {
  expect judged([rule(:at_least, each("€1.200", "2E3"))], "5") is :unsure(:unfinished_rule(_))
}
