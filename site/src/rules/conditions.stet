// Who gets a passage.
import unicode
import ./cells { as_seen, has_ink, is_error, is_unclear_number, read_number }
import ./mapping { Gap, Mapping }
import ./templates { Blank }

pub table Test | label: Str     | needs_value: Bool | is_numeric: Bool {
  equals       | "is"           | true              | false
  differs      | "is not"       | true              | false
  contains     | "contains"     | true              | false
  filled       | "is filled in" | false             | false
  empty        | "is empty"     | false             | false
  above        | "is more than" | true              | true
  at_least     | "is at least"  | true              | true
  below        | "is less than" | true              | true
  at_most      | "is at most"   | true              | true
}

pub data Rule { blank: Blank, test: Test, value: Text = "" }

pub type Joiner = all_of | any_of

// A condition with no rules holds for everyone.
pub data Condition { rules: List<Rule> = [], joiner: Joiner = :all_of }

// A rule never guesses. If "two" can't be compared with 1, the letter waits until it can.
pub type Verdict = yes | no | unsure(Gap)

fn verdict(holds: Bool) -> Verdict {
  if holds { :yes } else { :no }
}

pub fn Rule.is_finished(self) -> Bool {
  if @test.is_numeric { return read_number(@value) is not none }
  has_ink(@value) or not @test.needs_value
}

fn Rule.judge(self, mapping: Mapping, cells: [Text]) -> Verdict {
  // It answers whenever it has what it needs, and never guesses.
  claim (result is :yes | :no)
    == (@is_finished()
      and mapping.value(@blank, cells) is some(said)
      and not is_error(said)
      and if @test.is_numeric { has_ink(said) and read_number(said) is not none }
      and if @test is :equals | :differs and read_number(folded(@value)) is not none {
        not is_unclear_number(folded(said))
      })

  if not @is_finished() { return :unsure(:unfinished_rule(@blank)) }
  cell = mapping.value(@blank, cells) else return :unsure(:unmapped(@blank))
  if is_error(cell) { return :unsure(:spreadsheet_error(@blank)) }

  match @test {
    :equals | :differs => {
      is_alike = are_alike(cell, @value) else return :unsure(:not_a_number(@blank))
      verdict(is_alike == (@test == :equals))
    }
    :contains => verdict(folded(cell).contains(folded(@value)))
    :filled => verdict(has_ink(cell))
    :empty => verdict(not has_ink(cell))
    :above => @judge_number(cell, order => order > 0)
    :at_least => @judge_number(cell, order => order >= 0)
    :below => @judge_number(cell, order => order < 0)
    :at_most => @judge_number(cell, order => order <= 0)
  }
}

pub fn is_found_empty(blank: Blank, mapping: Mapping, cells: [Text]) -> Bool {
  Rule { blank, test: :empty }.judge(mapping, cells) == :yes
}

fn Rule.judge_number(self, cell: Str, accepts: fn(Int) -> Bool) -> Verdict {
  if not has_ink(cell) { return :unsure(:empty(@blank)) }
  order = compare_numbers(cell, @value) else return :unsure(:not_a_number(@blank))
  verdict(accepts(order))
}

fn compare_numbers(cell: Str, value: Str) -> Int? {
  limit = try read_number(value)
  (try read_number(cell)).compare(limit)
}

// "JUNIOR" is like "Junior", and "£0.00" is like "0". There's no telling whether "0,00" is.
fn are_alike(cell: Str, value: Str) -> Bool? {
  (said, wanted) = (folded(cell), folded(value))
  if read_number(wanted) is not none and is_unclear_number(said) { return none }
  said == wanted or compare_numbers(said, wanted) == 0
}

// The words without what makes no difference to a rule, such as their capitals and spacing.
fn folded(text: Str) -> Text { unicode.name_key(as_seen(text)) }

// Two cells have the same value just when they're alike.
pub type Value = number(Text) | words(Text)

pub fn value_of(cell: Str) -> Value {
  said = folded(cell)
  if read_number(said) is some(number) { :number(number.text()) } else { :words(said) }
}

// Whether this is an "is" or an "is not" that compares with words rather than a number.
pub fn Rule.names_words(self) -> Bool {
  @test is :equals | :differs and @is_finished() and value_of(@value) is :words(_)
}

// One sure rule can settle the matter, however unsure the others are. So "Owed is filled in, and
// is more than 0" passes over an empty cell, where the second rule alone would hold the letter.
pub fn Condition.judge(self, mapping: Mapping, cells: [Text]) -> Verdict {
  claim (result == :yes) == match @joiner {
    :all_of => every rule in @rules { rule.judge(mapping, cells) == :yes }
    :any_of => @rules.is_empty() or any rule in @rules { rule.judge(mapping, cells) == :yes }
  }

  claim (result == :no) == match @joiner {
    :all_of => any rule in @rules { rule.judge(mapping, cells) == :no }
    :any_of => not @rules.is_empty() and every rule in @rules { rule.judge(mapping, cells) == :no }
  }

  decisive = verdict(@joiner == :any_of)
  var outcome = verdict(@joiner == :all_of or @rules.is_empty())
  for rule in @rules {
    answer = rule.judge(mapping, cells)
    if answer == decisive { return answer }
    if answer is :unsure(_) and outcome is not :unsure(_) { outcome = answer }
  }

  outcome
}

pub fn Condition.summary(self) -> Text {
  if @rules.is_empty() { return "Everyone" }
  "If " + @rules.map(rule => rule.summary()).join(if @joiner == :all_of { " and " } else { " or " })
}

fn Rule.summary(self) -> Text {
  ending = if @test.needs_value { " {@value}" } else { "" }
  "{@blank.name} {@test.label}{ending}"
}
