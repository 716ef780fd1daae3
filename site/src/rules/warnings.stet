// Checks the steps of a manual against the fitting notes.
import ./fragment { Id }
import ./glue { Glue }
import ./manual { Step, steps_of }
import ./notes { Notes, Trap }
import ./plan { Plan }

pub type Problem = lockout(Trap) | no_shared_break

// `step` is an index among the manual's steps.
pub data Warning { step: Size, problem: Problem }

pub spec fn leaves_out(step: Step, trap: Trap) -> Bool {
  joined = step.base + step.added
  joined.has(trap.first) and joined.has(trap.second) and not joined.has(trap.piece)
}

pub spec fn has_shared_break(step: Step, notes: Notes) -> Bool {
  any contact in notes.contacts {
    step.base.has(contact.first) and step.added.has(contact.second)
      or step.base.has(contact.second) and step.added.has(contact.first)
  }
}

// A fragment that's in one piece with both of its trap's fragments isn't shut out, however it got
// there.
pub spec fn is_in_place(trap: Trap, glue: Glue) -> Bool {
  glue.holds(trap.piece, trap.first) and glue.holds(trap.piece, trap.second)
}

// The traps whose fragments have yet to go in.
pub fn open_traps(notes: Notes, glue: Glue) -> List<Trap> {
  claim every trap: Trap {
    result.has(trap) == (notes.traps.has(trap) and not is_in_place(trap, glue))
  }

  numbers = glue.piece_numbers()
  notes.traps.filter(trap => {
    numbers[trap.piece] != numbers[trap.first] or numbers[trap.piece] != numbers[trap.second]
  })
}

spec fn is_first_to_leave_out(at: Size, steps: [Step], trap: Trap) -> Bool {
  at < steps.size
    and leaves_out(steps[at], trap)
    and every earlier in 0..at { not leaves_out(steps[earlier], trap) }
}

spec fn is_deserved(warning: Warning, steps: [Step], notes: Notes, glue: Glue) -> Bool {
  warning.step < steps.size and match warning.problem {
    :no_shared_break => not has_shared_break(steps[warning.step], notes)
    :lockout(trap) => notes.traps.has(trap)
      and not is_in_place(trap, glue)
      and is_first_to_leave_out(warning.step, steps, trap)
  }
}

// Returns the step that shuts out the trap's piece, if there is one.
fn closing_step(steps: [Step], trap: Trap) -> Size? {
  steps.find_where(
    step => step.has(trap.first) and step.has(trap.second) and not step.has(trap.piece)
  )
}

fn lockouts(steps: [Step], traps: [Trap]) -> List<Warning> {
  claim every warning: Warning {
    result.has(warning)
      == (warning.problem is :lockout(trap)
        and traps.has(trap)
        and is_first_to_leave_out(warning.step, steps, trap))
  }

  traps.filter_map(trap => some(Warning {
    step: try closing_step(steps, trap),
    problem: :lockout(trap),
  }))
}

pub fn sides_touch(step: Step, notes: Notes) -> Bool {
  claim result == has_shared_break(step, notes)

  step.base.any(one => step.added.any(other => notes.touches(one, other)))
}

// A step has somewhere to put glue just when it has no warning of a missing break.
pub proof fn breaks_are_shared(step: Step, notes: Notes) {
  claim if step.join is none {
    has_shared_break(step, notes) == (step.breaks(notes).size > 0)
  }
}

fn missing_breaks(steps: [Step], notes: Notes) -> List<Warning> {
  claim every warning: Warning {
    result.has(warning)
      == (warning.problem is :no_shared_break
        and warning.step < steps.size
        and not has_shared_break(steps[warning.step], notes))
  }

  var found = List<Warning>()
  for at, step in steps {
    if not sides_touch(step, notes) { found.push(Warning { step: at, problem: :no_shared_break }) }
  }

  found
}

// The warnings on a plan's manual, in the order of its steps.
pub fn warnings_of(plan: Plan, notes: Notes) -> List<Warning> {
  claim every warning: Warning {
    result.has(warning) == is_deserved(warning, steps_of(plan), notes, plan.glue)
  }

  check_steps(steps_of(plan), notes, plan.glue)
}

// Use `warnings_of`, unless these are only some of a manual's steps.
pub fn check_steps(steps: [Step], notes: Notes, glue: Glue) -> List<Warning> {
  claim every warning: Warning {
    result.has(warning) == is_deserved(warning, steps, notes, glue)
  }

  claim every at in 1..result.size { result[at - 1].step <= result[at].step }

  found = lockouts(steps, open_traps(notes, glue)) + missing_breaks(steps, notes)
  found.sorted_by(warning => warning.step)
}

// Each fragment that these warnings say is shut out, with the step of the first that says so.
pub fn shut_out_by(warnings: [Warning]) -> Map<Id, Size> {
  var blamed = Map<Id, Size>()
  for warning in warnings {
    :lockout(trap) = warning.problem else continue
    if not blamed.has(trap.piece) { blamed[trap.piece] = warning.step }
  }

  blamed
}

// Whether this is the step that brings a trapped piece to a gap that has already closed.
pub fn comes_too_late(step: Step, trap: Trap) -> Bool {
  gap = if step.base.has(trap.piece) { step.added } else { step.base }
  step.has(trap.piece) and gap.has(trap.first) and gap.has(trap.second)
}

// Someone who follows the manual, and stops at its first warning, never shuts a piece out.
pub proof fn warns_in_time(steps: [Step], notes: Notes, glue: Glue, done: Size, trap: Trap) {
  require done < steps.size and notes.traps.has(trap) and not is_in_place(trap, glue)
  require every warning in check_steps(steps, notes, glue) { warning.step > done }
  claim not leaves_out(steps[done], trap)

  if closing_step(steps, trap) is some(step) {
    prove check_steps(steps, notes, glue).has(Warning { step, problem: :lockout(trap) })
  }
}
