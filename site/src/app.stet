import icons { Icon }
import widgets/tooltips
import ./desk
import ./views/proofread { Proofread }
import ./views/tray { Tray }

view Page() {
  <div class="desk">
    <header class="masthead">
      <h1><Icon name={icons.mail_check}/>"Careful Mail Merge"</h1>
    </header>
    <main>
      if desk.is_save_unreadable {
        <p class="alert warning unreadable" role="alert">
          "The mailing that was saved in this browser couldn’t be read, so this is the example."
        </p>
      }
      <Tray/>
      <Proofread/>
    </main>
    <tooltips.Tooltips/>
  </div>
}
