// The page's name, and the commands that apply to the whole mailing.
import icons { Icon }
import widgets/dialog
import widgets/menus
import ../attention
import ../desk
import ../example/renewal
import ../rules/mailings { Mailing }

pub action replace_mailing(mailing: Mailing) {
  skip if running

  detail =
    "Its members, letter and approvals will go. Undo brings them back, until you leave the page."
  if not await dialog.confirm(
    "Replace this mailing?",
    detail: detail,
    accept: "Replace",
    is_destructive: true,
  ) {
    return
  }

  if desk.take_in(1, it => it = copy mailing) { attention.show_new_mailing() }
}

pub view Masthead() {
  <header class="masthead">
    <h1><Icon name={icons.mail_check}/>"Careful Mail Merge"</h1>
    <button
      class="ghost icon"
      aria-label="Undo"
      data-tip="Undo"
      disabled={not desk.history.can_undo()}
      on.click={desk.step_back()}
    >
      <Icon name={icons.undo_2}/>
    </button>
    <button
      class="ghost icon"
      aria-label="Redo"
      data-tip="Redo"
      disabled={not desk.history.can_redo()}
      on.click={desk.step_forward()}
    >
      <Icon name={icons.redo_2}/>
    </button>
    <menus.Menu class="ghost">
      view label() { "New"<Icon name={icons.chevron_down}/> }
      <menus.MenuItem on.click={replace_mailing(Mailing())}>"An empty mailing"</menus.MenuItem>
      <menus.MenuItem on.click={replace_mailing(renewal.mailing())}>
        "The rowing club example"
      </menus.MenuItem>
    </menus.Menu>
  </header>
}

pub view Welcome() {
  if renewal.has_planted_typo(desk.mailing) {
    <aside class="welcome">
      <p>
        <b>"This is an example."</b>
        " A typo is hiding in just two of its letters, and one of these samples has it. Can you find it?"
      </p>
      <button class="link" on.click={replace_mailing(Mailing())}>"Start your own mailing"</button>
    </aside>
  }
}
