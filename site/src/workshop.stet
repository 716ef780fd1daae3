// The page's state: the bench that's saved in this browser, and what follows from it.
import storage
import widgets/dialog
import widgets/toasts
import ./bench_file { read_bench }
import ./drawing/fit { fitted }
import ./drawing/sketch { Sketch }
import ./drawing/spots { roomiest_spot }
import ./rules/bench { Bench, Rearrangement }
import ./rules/dead_ends
import ./rules/fragment { Fragment, Id, Spot }
import ./rules/glue { Join }
import ./rules/manual { Step, steps_of }
import ./rules/moves { Moves }
import ./rules/notes { Contact, Trap }
import ./rules/sample { femur }
import ./rules/warnings { shut_out_by, warnings_of }

pub const bench_key = "bench"

var history = Moves()

live saved = storage.slot(
  bench_key,
  femur(),
  from_text: read_bench,
  area: :unsent,
  on.outside_change: @history = Moves(),
)

pub live work = @saved.value
pub live is_stand_in = @saved.found is none
pub live steps = steps_of(@work.plan)
pub live warnings = warnings_of(@work.plan, @work.notes)
pub live shut_out = shut_out_by(@warnings)
pub live drawing = Sketch(@work.fragments)
pub live can_undo = @history.can_undo()
pub live can_redo = @history.can_redo()

// An answer counts only for the bench that it was asked about. If that has changed, this says so.
pub fn check_unchanged(asked_about: Bench) -> Bool {
  @saved.read_again()
  if @work == asked_about { return true }
  toasts.show(
    "Another tab has changed the bench, so that wasn't done.",
    kind: :warning,
    duration: 8s,
  )
  false
}

pub fn confirm(
  question: Text,
  detail: Text = "",
  accept: Text = "OK",
  is_destructive: Bool = false,
) -> Bool {
  asked_about = copy @work
  is_sure =
    await dialog.confirm(question, detail: detail, accept: accept, is_destructive: is_destructive)
  is_sure and check_unchanged(asked_about)
}

pub fn start_on(other: Bench) {
  @history = Moves()
  @saved.set(other)
}

// Saves the bench that was showing, once an unreadable text has been cleared from its place. The
// claims in app.stet let nothing but `unreadable_copies.discard` call this.
pub fn put_back(shown: Bench) { @saved.set(shown) }

// Saves any change that isn't about the glue or the notes. It's made to the newest saved bench, so
// it can't wipe out what another tab has just done.
fn save<E>(make_change: pure fn(edit Bench) fails E) {
  @saved.change(it => {
    was = remembered(it)
    make_change(edit it)
    keeps_glue_and_notes(was, it)
  })
}

// This and `keeps_glue_and_notes` do nothing as the page runs. They make each caller of `save`
// prove that its change keeps the glue and the notes, which the claims in app.stet rely on. They're
// functions because Stet lets neither `proof_only` nor a proof's step name `it` in that closure.
fn remembered(now: Bench) -> ProofOnly<Bench> { proof_only(now) }

// The body is empty, since the `proved require` is all that it's for.
fn keeps_glue_and_notes(was: ProofOnly<Bench>, now: Bench) {
  proved require identical(now.plan.glue, was.plan.glue) and identical(now.notes, was.notes)
}

pub fn set_title(title: Text) { save(it => it.title = copy title) }

pub fn rearrange(change: Rearrangement) {
  // It's tried on a copy first, since a move that goes nowhere mustn't be saved or cost her a Redo.
  var tried = copy @work
  tried.rearrange(change)
  if tried.plan == @work.plan { return }
  @history.record(@work)

  // Saving that copy could wipe out another tab's work, so it's made again on the newest bench.
  save(it => it.rearrange(change))
}

// A mark goes on the newest saved bench, so that's the one to judge it by.
pub fn loses_last_order(step: Step) -> Bool {
  @saved.read_again()
  dead_ends.loses_last_order(@work, step)
}

pub fn mark_glued(step: Step) { @saved.change(it => it.mark_glued(step)) }

pub fn glue_dry_break(contact: Contact) { @saved.change(it => it.glue_dry_break(contact)) }

pub fn dissolve(join: Join) { @saved.change(it => it.dissolve(join)) }

pub fn add_contact(one: Id, other: Id) { @saved.change(it => it.add_contact(one, other)) }

pub fn remove_contact(one: Id, other: Id) { @saved.change(it => it.remove_contact(one, other)) }

pub fn add_trap(trap: Trap) { @saved.change(it => it.add_trap(trap)) }

pub fn remove_trap(trap: Trap) { @saved.change(it => it.remove_trap(trap)) }

pub fn add_fragment(name: Text) {
  save(it => {
    id = it.free_id() else return
    it.set_fragment(id, Fragment { name, spot: roomiest_spot(id, it.fragments) })
  })
}

pub fn rename_fragment(id: Id, name: Text) {
  known = @work.fragments.get(id) else return
  set_fragment(id, Fragment { name, spot: known.spot })
}

pub fn place_fragment(id: Id, spot: Spot) {
  known = @work.fragments.get(id) else return
  set_fragment(id, Fragment { name: known.name, spot })
}

pub fn fit_sketch() { save(it => it = fitted(it)) }

fn set_fragment(id: Id, changed: Fragment) { save(it => it.set_fragment(id, changed)) }

pub fn remove_fragment(id: Id) {
  @saved.change(it => it.remove_fragment(id))
  if not @work.fragments.has(id) { @history.forget(id) }
}

pub fn undo() { travel((it, now) => it.undo(now)) }

pub fn redo() { travel((it, now) => it.redo(now)) }

// The history moves only if the order does, so a refused undo can be tried again.
fn travel(take_step: fn(edit Moves, Bench) -> Bench?) {
  var moved = copy @history
  wanted = take_step(edit moved, @work) else return
  save(it => it.restore_order(wanted)) catch glued {
    toasts.show(
      "Step {glued.step + 1} is glued, and that order has no such step. Dissolve the join first.",
      kind: :warning,
      duration: 8s,
    )
    return
  }

  @history = moved
}
