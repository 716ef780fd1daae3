// The orders that Undo and Redo can bring back.
import extra/undo { History }
import ./bench { Bench }

// These are whole benches, but only their outlines are ever restored.
pub type Moves { history: History<Bench> }

pub fn Moves.new() -> Moves { Moves { history: History<Bench>.new(max_steps: 200) } }

pub fn Moves.can_undo(self) -> Bool { @history.can_undo() }

pub fn Moves.can_redo(self) -> Bool { @history.can_redo() }

pub fn Moves.record(edit self, before: Bench) { @history.record(before) }

// Steps back from `now`, and returns the bench whose order is wanted.
pub fn Moves.undo(edit self, take now: Bench) -> Bench? {
  if @history.undo(edit now) { now } else { none }
}

pub fn Moves.redo(edit self, take now: Bench) -> Bench? {
  if @history.redo(edit now) { now } else { none }
}
