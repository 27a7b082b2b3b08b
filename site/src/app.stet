import icons { Icon }
import widgets/dialog
import widgets/shortcuts
import widgets/tabs
import widgets/toasts
import widgets/tooltips
import ./attention { Step }
import ./desk
import ./rules/blanks
import ./views/blanks_step { BlanksStep }
import ./views/groups_step { GroupsStep }
import ./views/letter { LetterStep }
import ./views/masthead { Masthead }
import ./views/members { Members }
import ./views/printing { PrintRun, PrintStep }
import ./views/proofread { Proofread }
import ./views/repair { Repair }
import ./views/row_dialog { RowDialog }
import ./views/tray { Tray }

// No button prints without first looking whether another tab has withdrawn or printed the letters.
claim before Window.print() { desk.confirm_up_to_date returned true }

type Command = undo | redo

const commands = [
  shortcuts.Command { id: Command.undo, label: "Undo", keys: "mod+z" },
  shortcuts.Command { id: Command.redo, label: "Redo", keys: "mod+shift+z" },
]

view Page() {
  var listener = shortcuts.Listener()

  fn press(key: KeyEvent) {
    command = @listener.press(key, commands) else return
    match command {
      :undo => desk.step_back()
      :redo => desk.step_forward()
    }
  }

  <div on.keydown={press(event)}>
    <Desk/>
    if attention.step == :print {
      <PrintRun/>
    } else {
      <p class="print-hint">"To print your approved letters, open the Print tab first."</p>
    }
  </div>
}

view Desk() {
  <div class="desk">
    <Masthead/>
    <main>
      if desk.is_save_unreadable {
        <p class="alert warning unreadable" role="alert">
          "The mailing that was saved in this browser couldn’t be read, so this is the example."
        </p>
      }
      <Tray/>
      <Steps/>
    </main>
    if desk.mailing.members.first_where(it => it.id == attention.open_row) is some(member) {
      // The key starts the form over if another tab changes the row meanwhile.
      <RowDialog member={member} key={member.cells.join("\t")} on.close={attention.edit_row(none)}/>
    }
    <tooltips.Tooltips/>
    <toasts.ToastList/>
    <dialog.ConfirmDialog/>
  </div>
}

fn jobs_in(step: Step) -> Int {
  match step {
    :blanks => blanks.unmapped(desk.mailing).size
    :proofread => desk.review.to_read.size
    :repair => desk.review.count(:held)
    else => 0
  }
}

view Steps() {
  <tabs.Tabs
    id="steps"
    aria-label="Steps"
    items={Step.all}
    selected={attention.step}
    on.select={attention.go_to(value)}
  >
    view label(step) {
      match step {
        :members => <Icon name={icons.users}/>
        :letter => <Icon name={icons.pen_line}/>
        :blanks => <Icon name={icons.braces}/>
        :groups => <Icon name={icons.layers}/>
        :proofread => <Icon name={icons.glasses}/>
        :repair => <Icon name={icons.wrench}/>
        :print => <Icon name={icons.printer}/>
      }
      <span>{step.label}</span>
      if jobs_in(step) > 0 { <b class="badge warning">{jobs_in(step).with_commas()}</b> }
    }
  </tabs.Tabs>
  <tabs.Panel id="steps">
    match attention.step {
      :members => <Members/>
      :letter => <LetterStep/>
      :blanks => <BlanksStep/>
      :groups => <GroupsStep/>
      :proofread => <Proofread/>
      :repair => <Repair/>
      :print => <PrintStep/>
    }
  </tabs.Panel>
}
