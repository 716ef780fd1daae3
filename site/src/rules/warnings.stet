// Checks the steps of a manual against the fitting notes.
import ./manual { Step }
import ./notes { Notes, Trap }

pub type Problem = lockout(Trap) | no_shared_break

// `step` is an index among the manual's steps.
pub data Warning { step: Size, problem: Problem }

pub spec fn leaves_out(step: Step, trap: Trap) -> Bool {
  joined = step.base + step.added
  joined.has(trap.first) and joined.has(trap.second) and not joined.has(trap.piece)
}

pub spec fn has_shared_break(step: Step, notes: Notes) -> Bool {
  any contact in notes.contacts {
    step.base.has(contact.first) and step.added.has(contact.second)
      or step.base.has(contact.second) and step.added.has(contact.first)
  }
}

spec fn is_deserved(warning: Warning, steps: [Step], notes: Notes) -> Bool {
  warning.step < steps.size and match warning.problem {
    :no_shared_break => not has_shared_break(steps[warning.step], notes)
    :lockout(trap) => notes.traps.has(trap)
      and leaves_out(steps[warning.step], trap)
      and every at in 0..warning.step { not leaves_out(steps[at], trap) }
  }
}

// Returns the step that shuts out the trap's piece, if there is one.
fn closing_step(steps: [Step], trap: Trap) -> Size? {
  steps.find_where(
    step => step.has(trap.first) and step.has(trap.second) and not step.has(trap.piece)
  )
}

fn lockouts(steps: [Step], notes: Notes) -> List<Warning> {
  claim every warning: Warning {
    result.has(warning) == (warning.problem is :lockout(_) and is_deserved(warning, steps, notes))
  }

  notes.traps.filter_map(trap => some(Warning {
    step: try closing_step(steps, trap),
    problem: :lockout(trap),
  }))
}

fn sides_touch(step: Step, notes: Notes) -> Bool {
  claim result == has_shared_break(step, notes)

  step.base.any(one => step.added.any(other => notes.touches(one, other)))
}

// A step has somewhere to put glue just when it has no warning of a missing break.
pub proof fn breaks_are_shared(step: Step, notes: Notes) {
  claim if step.join is none {
    has_shared_break(step, notes) == (step.breaks(notes).size > 0)
  }
}

fn missing_breaks(steps: [Step], notes: Notes) -> List<Warning> {
  claim every warning: Warning {
    result.has(warning)
      == (warning.problem is :no_shared_break and is_deserved(warning, steps, notes))
  }

  var found = List<Warning>()
  for at, step in steps {
    if not sides_touch(step, notes) { found.push(Warning { step: at, problem: :no_shared_break }) }
  }

  found
}

pub fn warnings_for(steps: [Step], notes: Notes) -> List<Warning> {
  claim every warning: Warning { result.has(warning) == is_deserved(warning, steps, notes) }
  claim every at in 1..result.size { result[at - 1].step <= result[at].step }

  (lockouts(steps, notes) + missing_breaks(steps, notes)).sorted_by(warning => warning.step)
}

// Whether this is the step that brings a trapped piece to a gap that has already closed.
pub fn comes_too_late(step: Step, trap: Trap) -> Bool {
  gap = if step.base.has(trap.piece) { step.added } else { step.base }
  step.has(trap.piece) and gap.has(trap.first) and gap.has(trap.second)
}

// Someone who follows the manual, and stops at its first warning, never shuts a piece out.
pub proof fn warns_in_time(steps: [Step], notes: Notes, done: Size, trap: Trap) {
  require done < steps.size and notes.traps.has(trap)
  require every warning in warnings_for(steps, notes) { warning.step > done }
  claim not leaves_out(steps[done], trap)

  if closing_step(steps, trap) is some(step) {
    prove warnings_for(steps, notes).has(Warning { step, problem: :lockout(trap) })
  }
}
