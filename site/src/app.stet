import widgets/dialog
import widgets/shortcuts
import widgets/tabs
import widgets/toasts
import widgets/tooltips
import ./unreadable_copies
import ./views/dry_run { DryRun, rewind }
import ./views/fitting_notes { FittingNotes }
import ./views/fragment_table
import ./views/glue_controls
import ./views/manual_pages { ManualPages }
import ./views/masthead { Masthead }
import ./views/order_finder { OrderAnswer }
import ./views/outline_panel { OutlinePanel }
import ./views/places { Place }
import ./views/trap_notes
import ./views/unreadable_work { UnreadableWork }
import ./views/verdict { Verdict }
import ./workshop

// These claims cover every handler, including any that's added later. A new one has to go through
// `workshop.save`, which is proved to keep the glue and the notes, so it doesn't belong in this
// list.
claim never uses Storage.set except [
  workshop.save,
  workshop.start_on,
  workshop.mark_glued,
  workshop.glue_dry_break,
  workshop.dissolve,
  workshop.add_contact,
  workshop.remove_contact,
  workshop.add_trap,
  workshop.remove_trap,
  workshop.remove_fragment,
  unreadable_copies.discard,
]

// The glue and the notes are changed only from their own controls.
claim never uses workshop.start_on except [Masthead]
claim never uses workshop.mark_glued except [glue_controls.mark_glued]
claim never uses workshop.glue_dry_break except [glue_controls.GlueBreakButton]
claim never uses workshop.dissolve except [glue_controls.dissolve]
claim never uses workshop.add_contact except [fragment_table.Neighbors]
claim never uses workshop.remove_contact except [fragment_table.remove_contact]
claim never uses workshop.add_trap except [trap_notes.TrapForm]
claim never uses workshop.remove_trap except [trap_notes.remove]
claim never uses workshop.remove_fragment except [fragment_table.remove]
claim never uses unreadable_copies.discard except [unreadable_work.discard]

// No specimen, join, contact, trap, fragment or unreadable work goes until the person has said yes.
claim before workshop.start_on(_) { dialog.confirm returned true }
claim before workshop.dissolve(_) { dialog.confirm returned true }
claim before workshop.remove_contact(_, _) { dialog.confirm returned true }
claim before workshop.remove_trap(_) { dialog.confirm returned true }
claim before workshop.remove_fragment(_) { dialog.confirm returned true }
claim before unreadable_copies.discard(_) { dialog.confirm returned true }

// Nor does one go without a check that the bench is still the one that was asked about.
claim before workshop.start_on(_) { workshop.check_unchanged returned true }
claim before workshop.dissolve(_) { workshop.check_unchanged returned true }
claim before workshop.remove_contact(_, _) { workshop.check_unchanged returned true }
claim before workshop.remove_trap(_) { workshop.check_unchanged returned true }
claim before workshop.remove_fragment(_) { workshop.check_unchanged returned true }
claim before unreadable_copies.discard(_) { workshop.check_unchanged returned true }

// No step is marked without a yes, unless it has passed the check for losing the last order.
claim before workshop.mark_glued(step) {
  workshop.loses_last_order(step) returned false or dialog.confirm returned true
}

// She may have placed the letters by hand, so the same goes for fitting the sketch.
claim before workshop.fit_sketch() { dialog.confirm returned true }
claim before workshop.fit_sketch() { workshop.check_unchanged returned true }

type Shortcut = undo | redo

const commands = [
  shortcuts.Command { id: Shortcut.undo, label: "Undo a move", keys: "mod+z" },
  shortcuts.Command { id: Shortcut.redo, label: "Redo a move", keys: "mod+shift+z" },
]

table Tab | title: Str {
  manual  | "Workshop manual"
  notes   | "Fitting notes"
}

var current_tab = Tab.manual

fn show_in_manual(place: Place) {
  @current_tab = :manual
  Window.focus(place.id())
}

fn show_first_job() {
  rewind()
  trap_notes.discard_draft()
  @current_tab = if workshop.work.fragments.is_empty() { :notes } else { :manual }
}

action print_manual() {
  skip if running

  @current_tab = :manual
  await next_draw()
  Window.print()
}

view Page() {
  var listener = shortcuts.Listener()

  fn press(key: KeyEvent) {
    shortcut = @listener.press(key, commands) else return
    match shortcut {
      :undo => workshop.undo()
      :redo => workshop.redo()
    }
  }

  <div class="page" on.keydown={press(event)}>
    <Masthead on.opened={show_first_job()} on.print={print_manual()}/>
    <UnreadableWork/>
    <main class="workbench">
      <div class="stack review" tabindex="-1">
        <Verdict on.show={show_in_manual(value)}/>
        <OrderAnswer on.show={show_in_manual(value)}/>
      </div>
      <OutlinePanel/>
      <div class="stack desk"><Desk/></div>
    </main>
    <dialog.ConfirmDialog/>
    <toasts.ToastList/>
    <tooltips.Tooltips/>
  </div>
}

view Desk() {
  <tabs.Tabs
    id="desk"
    aria-label="Desk"
    items={Tab.all}
    selected={@current_tab}
    on.select={@current_tab = value}
  >
    view label(tab) { {tab.title} }
  </tabs.Tabs>
  <tabs.Panel id="desk" class="stack">
    match @current_tab {
      :manual => {
        <DryRun/>
        <ManualPages/>
      }
      :notes => <FittingNotes/>
    }
  </tabs.Panel>
}
