// A shift board for a potash mine, whose headings take turns with a few slow machines.
import icons { Icon }
import widgets/dialog
import widgets/shortcuts
import widgets/tabs
import widgets/toasts
import widgets/tooltips
import ./files { FileButtons }
import ./handover/handover { HandoverScreen }
import ./handover/printer { BrowserPrinter, Printer }
import ./planning/planning { PlanningScreen }
import ./rules/cycle
import ./setup/face_edits { save_face }
import ./setup/setup { SetupScreen }
import ./state/desk

with Printer = BrowserPrinter {}

// No edit of a heading takes securing or extending as done, or wipes minutes done, without a yes.
claim before save_face(seen, id, face) {
  if seen.mine.face(id) is some(was)
      and (cycle.skips_work(was, face) or cycle.wipes_minutes(was, face)) {
    dialog.confirm returned true
  }
}

table Screen | label: Str {
  plan       | "Plan"
  mine       | "Mine"
  handover   | "Handover"
}

type Command = undo | redo

const commands = [
  shortcuts.Command { id: Command.undo, label: "Undo", keys: "mod+z" },
  shortcuts.Command { id: Command.redo, label: "Redo", keys: "mod+shift+z" },
]

fn run(command: Command) {
  match command {
    :undo => desk.step_back()
    :redo => desk.step_forward()
  }
}

view Page() {
  var screen = Screen.plan
  var listener = shortcuts.Listener()

  <div
    class="page"
    on.keydown={if @listener.press(event, commands) is some(command) { run(command) }}
  >
    <header class="bar">
      <img src="/icon.svg" alt="" width="32" height="32"/>
      <hgroup>
        <h1>"Heading Cycle Board"</h1>
        <p>"Shift {desk.shift.hours()}"</p>
      </hgroup>
      <tabs.Tabs
        id="screens"
        class="screens"
        aria-label="Screens"
        items={Screen.all}
        selected={@screen}
        on.select={@screen = value}
      >
        view label(each) { {each.label} }
      </tabs.Tabs>
      <div class="tools">
        <button
          class="ghost icon"
          aria-label="Undo"
          data-tip="Undo"
          disabled={not desk.can_undo}
          on.click={run(:undo)}
        >
          <Icon name={icons.undo_2}/>
        </button>
        <button
          class="ghost icon"
          aria-label="Redo"
          data-tip="Redo"
          disabled={not desk.can_redo}
          on.click={run(:redo)}
        >
          <Icon name={icons.redo_2}/>
        </button>
        <FileButtons on.empty_mine={@screen = :mine}/>
      </div>
    </header>
    if desk.is_unreadable {
      <p class="alert warning" role="alert">
        "What this browser had saved couldn't be read, so this is the example mine."
      </p>
    }
    <main>
      <tabs.Panel id="screens">
        match @screen {
          :plan => <PlanningScreen/>
          :mine => <SetupScreen/>
          :handover => <HandoverScreen on.next_shift={@screen = :plan}/>
        }
      </tabs.Panel>
    </main>
    <dialog.ConfirmDialog/>
    <toasts.ToastList/>
    <tooltips.Tooltips/>
  </div>
}
