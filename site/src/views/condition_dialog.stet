// Chooses who gets a passage. The condition is a draft until it's applied, since a half-typed one
// can take in the whole list for a moment, and would cost everyone their approval.
import icons { Icon }
import text_search
import widgets/combobox
import widgets/dialog
import ../desk
import ../rules/blanks
import ../rules/cells { has_ink }
import ../rules/conditions { Condition, Rule, Test }
import ../rules/letters { Passage }
import ../rules/templates { Blank }

const max_suggestions = 8

live offered = blanks.on_offer(desk.mailing)

pub view ConditionDialog(passage: Passage, on.close) {
  var draft = passage.condition
  live is_finished = @draft.rules.all(rule => rule.is_finished())

  fn add_rule() {
    blank = @offered.first() else return
    @draft.rules.push(Rule { blank, test: :equals })
  }

  fn apply() {
    condition = copy @draft
    is_saved = desk.change_passage(
      passage.id,
      (it, at) => it.edit_passage(at, copy it.passages[at].template, condition),
    )
    if is_saved { on.close() }
  }

  <dialog.AlertDialog class="condition" aria-label="Who gets this passage" on.close={on.close()}>
    <form class="stack" on.submit={apply()}>
      <h2>"Who gets “{passage.name()}”?"</h2>
      if @draft.rules.size > 1 {
        <select aria-label="Rules to meet" value={edit @draft.joiner}>
          <option value="all_of">"Members who meet all of these rules"</option>
          <option value="any_of">"Members who meet any of these rules"</option>
        </select>
      }
      for at in 0..@draft.rules.size {
        <RuleFields
          number={at + 1}
          rule={edit @draft.rules[at]}
          on.remove={_ = @draft.rules.remove(at)}
        />
      }
      <div class="row under-rules">
        <button type="button" disabled={@offered.is_empty()} on.click={add_rule()}>
          <Icon name={icons.plus}/>"Add a rule"
        </button>
        <p class="outcome muted" role="status">
          if @is_finished {
            "{outcome(@draft)}"
          } else {
            "Give each rule a value. A comparison needs a number."
          }
        </p>
      </div>
      <footer>
        <button class="primary" disabled={not @is_finished}>"Apply"</button>
        <button type="button" class="ghost" on.click={on.close()}>"Cancel"</button>
      </footer>
    </form>
  </dialog.AlertDialog>
}

fn outcome(condition: Condition) -> Text {
  verdicts = desk.mailing.members.map(it => condition.judge(desk.mailing.mapping, it.cells))
  sure = verdicts.count(verdict => verdict == :yes)
  unsure = verdicts.count(verdict => verdict is :unsure(_))
  doubts = if unsure > 0 {
    " Another {unsure} can’t be judged, and would wait for repair."
  } else {
    ""
  }

  "Goes to {sure} of {verdicts.size.with_noun("member", "members")}.{doubts}"
}

// The values in a blank's column that have the typed text in them.
fn suggestions(blank: Blank, typed: Str) -> List<Text> {
  var found = List<Text>()
  for member in desk.mailing.members {
    cell = desk.mailing.mapping.value(blank, member.cells) else continue
    if has_ink(cell) and not found.has(cell) and text_search.contains(cell, typed) {
      found.push(cell)
    }

    if found.size == max_suggestions { break }
  }

  found.filter(cell => cell != typed)
}

view RuleFields(number: Int, edit rule: Rule, on.remove) {
  fn choose_blank(key: Str) {
    if @offered.first_where(blank => blank.key == key) is some(blank) { @rule.blank = blank }
  }

  <div class="rule">
    <select aria-label="Column {number}" value={@rule.blank.key} on.change={choose_blank(value)}>
      for blank in @offered key blank.key { <option value={blank.key}>{blank.name}</option> }
    </select>
    <select aria-label="Test {number}" value={edit @rule.test}>
      for test in Test.all { <option value={test.name}>{test.label}</option> }
    </select>
    <div>
      if @rule.test.is_numeric {
        <input aria-label="Value {number}" inputmode="decimal" value={edit @rule.value}/>
      } else if @rule.test.needs_value {
        <combobox.Combobox
          aria-label="Value {number}"
          text={@rule.value}
          options={suggestions(@rule.blank, @rule.value)}
          no_options=""
          on.input={@rule.value = value}
          on.pick={@rule.value = value}
        >
          view row(cell) { {cell} }
        </combobox.Combobox>
      }
    </div>
    <button
      type="button"
      class="ghost icon"
      aria-label="Remove rule {number}"
      on.click={on.remove()}
    >
      <Icon name={icons.x}/>
    </button>
  </div>
}
