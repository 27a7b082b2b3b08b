import icons { Icon }
import widgets/tooltips
import ./views/tray { Tray }

view Page() {
  <div class="desk">
    <header class="masthead">
      <h1><Icon name={icons.mail_check}/>"Careful Mail Merge"</h1>
    </header>
    <main>
      <Tray/>
    </main>
    <tooltips.Tooltips/>
  </div>
}
