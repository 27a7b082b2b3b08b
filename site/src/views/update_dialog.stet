// Takes a new table, asks how to match it to the list, and shows what would change before applying
// it.
import widgets/dialog
import ../desk
import ../rules/mailings { Mailing }
import ../rules/rosters { Roster }
import ../rules/updates { Choices, Update }
import ./changes { Changes }
import ./paste { PasteForm }

pub view UpdateDialog(on.close) {
  var text = ""
  var table: Roster? = none

  <dialog.AlertDialog class="roomy update" aria-label="List update" on.close={on.close()}>
    if @table is some(roster) {
      <UpdateReview roster={roster} on.back={@table = none} on.close={on.close()}/>
    } else {
      <PasteForm
        text={edit @text}
        heading="Paste the latest table"
        button="Look at the changes"
        on.table={
          @table = value
          Window.focus("update-heading")
        }
      >
        <button type="button" class="ghost" on.click={on.close()}>"Cancel"</button>
        <small class="muted">"Nothing changes until you apply it."</small>
      </PasteForm>
    }
  </dialog.AlertDialog>
}

type Outcome = unchosen | refused(reasons: List<Text>) | ready(Update)

fn outcome_of(mailing: Mailing, roster: Roster, choices: Choices) -> Outcome {
  shared = updates.shared_columns(mailing, roster)
  if shared.is_empty() {
    return :refused([
      "The table has no column in common with the list, which has {mailing.columns.join(", ")}.",
    ])
  }

  if not shared.any(name => choices.columns.has(name)) { return :unchosen }
  :ready(Update(mailing, roster, choices) catch unclear {
    return :refused(updates.reasons(unclear, mailing, roster))
  })
}

view UpdateReview(roster: Roster, on.back, on.close) {
  var choices = Choices { columns: updates.remembered_columns(desk.mailing, roster) }
  live shared = updates.shared_columns(desk.mailing, roster)
  live outcome = outcome_of(desk.mailing, roster, @choices)

  fn match_on(column: Text, is_chosen: Bool) {
    @choices.columns.retain(it => it != column)
    if is_chosen { @choices.columns.push(column) }
  }

  // The mailing that goes in is the very one that was shown. Even if that's no change, a list that
  // another tab has changed needs a fresh look.
  fn apply() {
    :ready(update) = copy @outcome else return
    if not desk.confirm_up_to_date() { return }
    if desk.take_in(desk.mailing.last_id + 1, it => it = copy update.after) { on.close() }
  }

  // In a form, Enter on any of the checkboxes would apply the update.
  <div class="stack">
    <h2 id="update-heading" tabindex="-1">
      "Update the list "
      <small>"from a table of {roster.rows.size.with_noun("row", "rows")}"</small>
    </h2>
    if not @shared.is_empty() {
      <fieldset>
        <legend>"Match rows to members by"</legend>
        <div class="row">
          for at, column in @shared key at {
            <label>
              <input
                type="checkbox"
                checked={@choices.columns.has(column)}
                on.change={match_on(column, checked)}
              />
              {column}
            </label>
          }
        </div>
      </fieldset>
      <label>
        <input type="checkbox" checked={edit @choices.keeps_absent}/>
        "Keep members who aren’t in the table"
      </label>
    }
    match @outcome {
      :unchosen => <p class="empty">
        "Choose the columns that tell your members apart, such as a number, or both names."
      </p>
      :refused(reasons) => <Refusal reasons={reasons}/>
      :ready(update) => <Changes
        update={update}
        roster={roster}
        brought_back={edit @choices.brought_back}
      />
    }
    <footer>
      <button class="ghost back" on.click={on.back()}>"Back"</button>
      <button class="primary" disabled={@outcome is not :ready(_)} on.click={apply()}>
        "Apply"
      </button>
      <button class="ghost" on.click={on.close()}>"Cancel"</button>
    </footer>
  </div>
}

view Refusal(reasons: [Text]) {
  <div class="refusal">
    <p class="alert danger" role="alert">
      "The list can’t be updated like this. There’s no telling who is who."
    </p>
    <ul tabindex="0" aria-label="Reasons">
      for at, reason in reasons key at { <li>{reason}</li> }
    </ul>
  </div>
}
