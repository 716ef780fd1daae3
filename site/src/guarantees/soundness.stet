// An order with no warnings builds one piece without a lockout, in whichever order its ready steps
// are glued. The page never runs this file, which is only here to be proved.
import ../rules/bench { Bench }
import ../rules/fragment { Id }
import ../rules/glue { Glue }
import ../rules/manual {
  Sides, Step, called_for, lying_between, sides_at, steps_of, still_to_glue, top,
}
import ../rules/notes { Notes, Trap }
import ../rules/outline { Mark, opening }
import ../rules/plan { Plan, members_agree }
import ../rules/warnings { has_shared_break, is_in_place, leaves_out, warnings_of }

part proofs/soundness

// Whether glue has joined a trap's two fragments without the piece that goes between them.
spec fn is_shut_out(used: Glue, trap: Trap) -> Bool {
  used.holds(trap.first, trap.second) and not used.holds(trap.first, trap.piece)
}

spec fn shuts_nothing_out(used: Glue, notes: Notes) -> Bool {
  every trap in notes.traps { not is_shut_out(used, trap) }
}

// Whatever the outline, and in whatever order the glue went on or came off, the warnings agree with
// the pieces that she has in her hands.
pub proof fn lockouts_match_the_glue(plan: Plan, notes: Notes, trap: Trap) {
  require plan.is_valid() and notes.traps.has(trap)

  spec is_reported = any warning in warnings_of(plan, notes) { warning.problem == :lockout(trap) }

  claim if is_shut_out(plan.glue, trap) { is_reported }
  claim if plan.glue.holds(trap.piece, trap.first) and plan.glue.holds(trap.piece, trap.second) {
    not is_reported
  }

  if is_shut_out(plan.glue, trap) {
    some_step_is_to_blame(plan, trap)
    if steps_of(plan).find_where(step => leaves_out(step, trap)) is some(step) {
      prove warnings_of(plan, notes).has(warnings.Warning { step, problem: :lockout(trap) })
    }
  }
}

// Whether the step's two sides were apart and are now one piece, and nothing else has stuck.
spec fn joins_just(step: Step, before: Glue, after: Glue) -> Bool {
  every one: Id {
    every other: Id {
      after.holds(one, other) == (before.holds(one, other) or step.has(one) and step.has(other))
        and not (step.base.has(one) and step.added.has(other) and before.holds(one, other))
    }
  }
}

spec fn has_nothing_to_glue(work: Bench) -> Bool {
  steps_of(work.plan) returns _ and every step in steps_of(work.plan) { not work.can_glue(step) }
}

// Each mark makes one piece out of two, so the gluing can't go on forever.
pub fn after_gluing(start: Bench, step: Step) -> Bench {
  proved require start.plan.is_valid()
  claim if start.can_glue(step) { joins_just(step, start.plan.glue, result.plan.glue) }

  var work = copy start
  work.mark_glued(step)
  proof if start.can_glue(step) { gluing_merges_sides(start.plan, work.plan, step) }
  work
}

// The `choices` are any steps at all, in any order. Those that can't be glued are passed over.
pub fn after_gluing_in_any_order(start: Bench, choices: [Step]) -> Bench {
  proved require start.plan.is_valid()
  proved require steps_of(start.plan) returns _
  proved require warnings_of(start.plan, start.notes) returns _
  proved require warnings_of(start.plan, start.notes).is_empty()
  claim shuts_nothing_out(result.plan.glue, start.notes)

  // There's always a step to glue, until all that's above the tray is one piece.
  spec bone = outline.fragments_in(start.plan.outline.marks[..start.plan.outline.tray()])
  claim if has_nothing_to_glue(result) {
    every id in bone { result.plan.glue.holds(bone[0], id) }
  }

  proof starts_sound(start.plan, start.notes)
  var work = copy start
  for step in choices {
    invariant is_sound(work.plan, start.notes)
    invariant every id: Id { place(work.plan, id) <= place(start.plan, id) }

    spec before = work
    work.mark_glued(step)
    proof if before.can_glue(step) { stays_sound(before.plan, work.plan, step, start.notes) }
  }

  prove every id in bone { place(start.plan, id) < start.plan.outline.tray() } by {
    place_is_first(start.plan, id)
  }

  proof if has_nothing_to_glue(work) { never_gets_stuck(work, bone) }
  work
}
