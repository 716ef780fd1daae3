// The orders that Undo and Redo can bring back.
import extra/undo { History }
import ./bench { Bench }
import ./fragment { Id }
import ./glue { Join }

// It's a whole bench, but only its outline is ever restored.
data Snapshot { work: Bench, removed_by_then: Size }

// `removed` has the letter of each fragment that has been removed, oldest first.
pub type Moves { history: History<Snapshot>, removed: List<Id> = [] }

pub fn Moves.new() -> Moves { Moves { history: History<Snapshot>.new(max_steps: 200) } }

pub fn Moves.can_undo(self) -> Bool { @history.can_undo() }

pub fn Moves.can_redo(self) -> Bool { @history.can_redo() }

pub fn Moves.record(edit self, before: Bench) { @history.record(@snapshot(before)) }

// Takes a removed fragment out of every order so far, since a new one may be given its letter.
pub fn Moves.forget(edit self, id: Id) { @removed.push(id) }

// Steps back from `now`, and returns the bench whose order is wanted.
pub fn Moves.undo(edit self, now: Bench) -> Bench? {
  var wanted = @snapshot(now)
  if @history.undo(edit wanted) { @left_of(wanted) } else { none }
}

pub fn Moves.redo(edit self, now: Bench) -> Bench? {
  var wanted = @snapshot(now)
  if @history.redo(edit wanted) { @left_of(wanted) } else { none }
}

fn Moves.snapshot(self, work: Bench) -> Snapshot {
  Snapshot { work, removed_by_then: @removed.size }
}

// The snapshot's bench, without the fragments that have been removed since.
fn Moves.left_of(self, then: Snapshot) -> Bench {
  gone = @removed[then.removed_by_then..]
  var work = copy then.work
  for bond in then.work.plan.glue.bonds() {
    if gone.has(bond.base) or gone.has(bond.added) { work.dissolve(Join { bonds: [bond] }) }
  }

  for id in gone { work.remove_fragment(id) }
  work
}
