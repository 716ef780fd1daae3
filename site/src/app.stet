import widgets/dialog
import widgets/shortcuts
import widgets/toasts
import ./views/dry_run { DryRun }
import ./views/manual_pages { ManualPages }
import ./views/outline_panel { OutlinePanel }
import ./views/verdict { Verdict }
import ./workshop

type Shortcut = undo | redo

const commands = [
  shortcuts.Command { id: Shortcut.undo, label: "Undo a move", keys: "mod+z" },
  shortcuts.Command { id: Shortcut.redo, label: "Redo a move", keys: "mod+shift+z" },
]

view Page() {
  var listener = shortcuts.Listener()

  fn press(key: KeyEvent) {
    shortcut = @listener.press(key, commands) else return
    match shortcut {
      :undo => workshop.undo()
      :redo => workshop.redo()
    }
  }

  <div class="page" on.keydown={press(event)}>
    <header class="masthead">
      <hgroup>
        <h1>"Fossil Gluing Order"</h1>
        <p>{workshop.work.title}</p>
      </hgroup>
    </header>
    <main class="workbench">
      <OutlinePanel/>
      <div class="stack">
        <Verdict on.show={Window.focus("step-{value + 1}")}/>
        <DryRun/>
        <ManualPages/>
      </div>
    </main>
    <dialog.ConfirmDialog/>
    <toasts.ToastList/>
  </div>
}
