// Each side of a step is the fragments whose rows lie in one stretch of the outline, and those
// stretches nest. Gluing a step moves its added row up to its base, which takes it into or out of
// no other step's stretch. So the steps that are left are as safe as they were.
part of soundness

// Where a fragment's row is among the marks. That's past the end for one that isn't there.
spec fn place(plan: Plan, id: Id) -> Int {
  marks = plan.outline.marks
  marks.find_where(mark => plan.piece_at(mark).has(id)) else marks.size
}

proof fn piece_is_whole(plan: Plan, id: Id) {
  require plan.is_valid() and plan.outline.times_listed(id) > 0
  claim every other: Id { plan.piece(id).has(other) == plan.glue.holds(id, other) }

  prove every other: Id {
    plan.outline.fragments().has(other) == (plan.outline.times_listed(other) > 0)
  }

  glue.apart_unless_glued(plan.glue, plan.outline.fragments())
}

proof fn lies_in_one_place(plan: Plan, id: Id, at: Int) {
  require plan.is_valid() and 0 <= at < plan.outline.marks.size
  claim plan.piece_at(plan.outline.marks[at]).has(id) == (place(plan, id) == at)

  marks = plan.outline.marks
  if plan.piece_at(marks[at]).has(id)
      and marks[at] is :fragment(one)
      and marks[place(plan, id)] is :fragment(other) {
    members_agree(plan, one, id)
    members_agree(plan, other, id)
    prove one == other
    prove plan.outline.times_listed(one) <= 1
  }
}

proof fn places_are_pieces(plan: Plan, one: Id) {
  require plan.is_valid() and place(plan, one) < plan.outline.marks.size
  claim every other: Id {
    plan.glue.holds(one, other) == (place(plan, one) == place(plan, other))
  }

  at = place(plan, one)
  if plan.outline.marks[at] is :fragment(first) { piece_is_whole(plan, first) }
  prove every other: Id {
    plan.piece_at(plan.outline.marks[at]).has(other) == (place(plan, other) == at)
  } by {
    lies_in_one_place(plan, other, at)
  }
}

// Whether these are the fragments whose rows lie in a stretch of the outline.
spec fn fills(plan: Plan, side: [Id], from: Int, to: Int) -> Bool {
  every id: Id { side.has(id) == (from <= place(plan, id) < to) }
}

proof fn stretch_is_filled(plan: Plan, from: Int, to: Int) {
  require plan.is_valid() and 0 <= from <= to <= plan.outline.marks.size
  decreases to
  claim fills(plan, lying_between(plan, from, to), from, to)

  if from == to { return }
  stretch_is_filled(plan, from, to - 1)
  last = plan.piece_at(plan.outline.marks[to - 1])
  prove every id: Id { last.has(id) == (place(plan, id) == to - 1) } by {
    lies_in_one_place(plan, id, to - 1)
  }
}

// Whether this is the step that adds whatever ends with the mark at `at`.
spec fn ends_at(plan: Plan, step: Step, at: Int) -> Bool {
  marks = plan.outline.marks
  0 <= at < plan.outline.tray()
    and step.join is none
    and step.base.size > 0
    and step.added.size > 0
    and fills(plan, step.base, opening(marks, top(marks, at)), top(marks, at))
    and fills(plan, step.added, top(marks, at), at + 1)
}

spec fn end_of(plan: Plan, step: Step, to: Int) -> Int {
  claim if called_for(plan, to).has(Sides { base: step.base, added: step.added }) {
    0 <= result < to
      and sides_at(plan, result) == Sides { base: step.base, added: step.added }
      and sides_at(plan, result).need_glue()
  }

  if to <= 0 or sides_at(plan, to - 1) == Sides { base: step.base, added: step.added } {
    return to - 1
  }

  end_of(plan, step, to - 1)
}

proof fn step_ends_somewhere(plan: Plan, step: Step) {
  require plan.is_valid() and steps_of(plan).has(step) and step.join is none
  claim ends_at(plan, step, end_of(plan, step, plan.outline.tray()))

  prove still_to_glue(steps_of(plan)).has(Sides { base: step.base, added: step.added })

  (marks, at) = (plan.outline.marks, end_of(plan, step, plan.outline.tray()))
  stretch_is_filled(plan, opening(marks, top(marks, at)), top(marks, at))

  // The same goes for the side that's added.
  stretch_is_filled(plan, top(marks, at), at + 1)
}

proof fn is_called_for(plan: Plan, at: Int, to: Int) {
  require 0 <= at < to and sides_at(plan, at).need_glue()
  claim called_for(plan, to).has(sides_at(plan, at))
}

proof fn some_step_ends_at(plan: Plan, at: Int, base: Id, added: Id) {
  spec marks = plan.outline.marks

  require plan.is_valid() and 0 <= at < plan.outline.tray()
  require opening(marks, top(marks, at))
    <= place(plan, base)
    < top(marks, at)
    <= place(plan, added)
    <= at

  claim any step in steps_of(plan) { ends_at(plan, step, at) }

  stretch_is_filled(plan, opening(marks, top(marks, at)), top(marks, at))
  stretch_is_filled(plan, top(marks, at), at + 1)
  sides = sides_at(plan, at)
  prove sides.base.has(base) and sides.added.has(added)
  is_called_for(plan, at, plan.outline.tray())
  prove still_to_glue(steps_of(plan)).has(sides)
  prove any step in steps_of(plan) {
    step.join is none and step.base == sides.base and step.added == sides.added
  }
}

proof fn openings_nest(marks: [Mark], inner: Int, outer: Int) {
  require 0 <= outer <= marks.size and opening(marks, outer) <= inner <= outer
  decreases outer
  claim opening(marks, outer) <= opening(marks, inner)

  if inner == outer { return }
  start = top(marks, outer - 1)
  if inner <= start {
    openings_nest(marks, inner, start)
  } else {
    openings_nest(marks, inner, outer - 1)
  }
}

// An earlier step lies wholly above a later one, or inside one of its sides.
proof fn steps_nest(marks: [Mark], earlier: Int, later: Int) {
  require 0 <= earlier < later < marks.size and marks[earlier] is not :start(_)

  spec (from, middle) = (opening(marks, top(marks, later)), top(marks, later))
  spec start = opening(marks, top(marks, earlier))
  claim earlier < from or from <= start and earlier < middle or middle <= start

  // It's inside the subassembly that's added, or else inside the base.
  if earlier >= middle { openings_nest(marks, earlier + 1, later) }
  if from <= earlier < middle { openings_nest(marks, earlier + 1, middle) }
}

spec fn is_safe(step: Step, notes: Notes) -> Bool {
  has_shared_break(step, notes) and every trap in notes.traps { not leaves_out(step, trap) }
}

// What stays true while the steps are glued.
spec fn is_sound(plan: Plan, notes: Notes) -> Bool {
  plan.is_valid()
    and shuts_nothing_out(plan.glue, notes)
    and every step in steps_of(plan) { step.join is not none or is_safe(step, notes) }
}

spec fn is_stuck_to(plan: Plan, mark: Mark, id: Id) -> Bool {
  mark is :fragment(other) and plan.glue.holds(id, other)
}

proof fn first_stuck_leads(plan: Plan, marks: [Mark], id: Id, at: Int) {
  require marks.find_where(mark => is_stuck_to(plan, mark, id)) == at
  claim marks[at] is :fragment(first)
    and plan.glue.stuck_to(id, outline.fragments_in(marks)).first() == first
}

proof fn place_is_first(plan: Plan, id: Id) {
  require plan.is_valid()

  spec marks = plan.outline.marks
  claim place(plan, id) == (marks.find_where(mark => is_stuck_to(plan, mark, id)) else marks.size)

  prove every mark in marks {
    if plan.piece_at(mark).has(id) { is_stuck_to(plan, mark, id) }
  }

  if marks.find_where(mark => is_stuck_to(plan, mark, id)) is some(at)
      and marks[at] is :fragment(first) {
    first_stuck_leads(plan, marks, id, at)
    piece_is_whole(plan, first)
    members_agree(plan, first, id)
    prove plan.piece_at(marks[at]).has(id)
  }
}

proof fn takes_whole_pieces(plan: Plan, step: Step, one: Id, other: Id) {
  require plan.is_valid() and steps_of(plan).has(step) and step.join is none
  require plan.glue.holds(one, other)
  claim if step.has(one) { step.has(other) }

  step_ends_somewhere(plan, step)
  if step.has(one) { places_are_pieces(plan, one) }
}

proof fn starts_sound(plan: Plan, notes: Notes) {
  require plan.is_valid() and warnings_of(plan, notes).is_empty()
  claim is_sound(plan, notes)

  steps = steps_of(plan)
  prove every at in 0..steps.size { steps[at].join is not none or is_safe(steps[at], notes) } by {
    prove not warnings_of(plan, notes).has(warnings.Warning { step: at, problem: :no_shared_break })
    prove every trap in notes.traps {
      steps[at].join is not none or not leaves_out(steps[at], trap)
    } by {
      if not is_in_place(trap, plan.glue) {
        warnings.warns_in_time(steps, notes, plan.glue, at, trap)
      } else if steps[at].join is none {
        takes_whole_pieces(plan, steps[at], trap.first, trap.piece)
      }
    }
  }

  prove every trap in notes.traps { not is_shut_out(plan.glue, trap) } by {
    lockouts_match_the_glue(plan, notes, trap)
  }
}

proof fn some_step_is_to_blame(plan: Plan, trap: Trap) {
  require plan.is_valid() and is_shut_out(plan.glue, trap)
  claim any step in steps_of(plan) { leaves_out(step, trap) }

  if plan.outline.times_listed(trap.first) == 0 { glue.apart_unless_glued(plan.glue, [trap.first]) }
  prove plan.outline.marks.has(:fragment(trap.first))
  place_is_first(plan, trap.first)
  row = plan.outline.marks[place(plan, trap.first)]
  if row is :fragment(first) { piece_is_whole(plan, first) }
  piece = plan.piece_at(row)
  prove piece.has(trap.first) and piece.has(trap.second) and not piece.has(trap.piece)
  prove manual.is_glued_piece(plan.glue, piece)
}

spec fn is_glued_from(after: Plan, before: Plan, step: Step) -> Bool {
  count = before.glue.joins.size
  before.is_valid()
    and steps_of(before).has(step)
    and step.is_ready(before.glue)
    and identical(after.outline, before.outline)
    and after.glue.joins.size == count + 1
    and before.glue.joins.is_prefix_of(after.glue.joins)
    and every bond in after.glue.joins[count].bonds {
      step.base.has(bond.base) and step.added.has(bond.added)
    }
}

proof fn ready_sides_are_pieces(plan: Plan, step: Step) {
  require plan.is_valid() and steps_of(plan).has(step) and step.is_ready(plan.glue)
  claim every id: Id { step.base.has(id) == plan.glue.holds(step.base[0], id) }
  claim every id: Id { step.added.has(id) == plan.glue.holds(step.added[0], id) }
  claim every id: Id {
    step.base.has(id) == (place(plan, id) == place(plan, step.base[0]))
  }

  claim every id: Id {
    step.added.has(id) == (place(plan, id) == place(plan, step.added[0]))
  }

  claim place(plan, step.base[0]) < place(plan, step.added[0]) < plan.outline.tray()

  step_ends_somewhere(plan, step)
  prove step.base.has(step.base[0]) and step.added.has(step.added[0])
  places_are_pieces(plan, step.base[0])
  places_are_pieces(plan, step.added[0])
}

proof fn gluing_merges_sides(before: Plan, after: Plan, step: Step) {
  require is_glued_from(after, before, step)
  claim after.is_valid() and joins_just(step, before.glue, after.glue)

  ready_sides_are_pieces(before, step)
  join = after.glue.joins[before.glue.joins.size]
  glue.join_merges(before.glue, after.glue, join, step.base[0], step.added[0])
}

proof fn added_side_moves_up(before: Plan, after: Plan, step: Step, id: Id) {
  require is_glued_from(after, before, step)
  claim place(after, id) == place(before, if step.added.has(id) { step.base[0] } else { id })

  ready_sides_are_pieces(before, step)
  gluing_merges_sides(before, after, step)
  place_is_first(after, id)
  place_is_first(before, id)
  place_is_first(before, step.base[0])
  place_is_first(before, step.added[0])
}

spec fn have_same_sides(one: Step, other: Step) -> Bool {
  every id: Id {
    one.base.has(id) == other.base.has(id) and one.added.has(id) == other.added.has(id)
  }
}

// The manual is worked out again after each mark, and has no new steps.
proof fn gluing_adds_no_step(before: Plan, after: Plan, glued: Step, step: Step) {
  require is_glued_from(after, before, glued) and steps_of(after).has(step) and step.join is none
  claim any earlier in steps_of(before) { earlier.join is none and have_same_sides(earlier, step) }

  marks = before.outline.marks
  (base, added) = (place(before, glued.base[0]), place(before, glued.added[0]))
  prove after.is_valid() by { gluing_merges_sides(before, after, glued) }
  prove every id: Id {
    place(after, id) == if place(before, id) == added { base } else { place(before, id) }
  } by {
    ready_sides_are_pieces(before, glued)
    added_side_moves_up(before, after, glued, id)
  }

  step_ends_somewhere(before, glued)
  step_ends_somewhere(after, step)
  (done, at) =
    (end_of(before, glued, before.outline.tray()), end_of(after, step, after.outline.tray()))
  prove glued.base.has(glued.base[0]) and glued.added.has(glued.added[0])
  prove step.base.has(step.base[0]) and step.added.has(step.added[0])
  ready_sides_are_pieces(before, glued)
  prove not (glued.has(step.base[0]) and glued.has(step.added[0]))
  prove marks[added] is :fragment(_) and marks[place(after, step.added[0])] is :fragment(_)
  if at < done { steps_nest(marks, at, done) }
  if done < at { steps_nest(marks, done, at) }
  (from, middle) = (opening(marks, top(marks, at)), top(marks, at))
  prove (from <= base < middle) == (from <= added < middle)
    and (middle <= base <= at) == (middle <= added <= at)
  prove ends_at(before, step, at)
  some_step_ends_at(before, at, step.base[0], step.added[0])
}

proof fn same_sides_are_as_safe(one: Step, other: Step, notes: Notes) {
  require have_same_sides(one, other) and is_safe(one, notes)
  claim is_safe(other, notes)

  prove every id: Id {
    (one.base + one.added).has(id) == (other.base + other.added).has(id)
  }
}

proof fn stays_sound(before: Plan, after: Plan, glued: Step, notes: Notes) {
  require is_glued_from(after, before, glued) and is_sound(before, notes)
  claim is_sound(after, notes)
  claim every id: Id { place(after, id) <= place(before, id) } by {
    ready_sides_are_pieces(before, glued)
    added_side_moves_up(before, after, glued, id)
  }

  gluing_merges_sides(before, after, glued)
  prove is_safe(glued, notes)
  prove every step in steps_of(after) { step.join is not none or is_safe(step, notes) } by {
    gluing_adds_no_step(before, after, glued, step)
    if steps_of(before).first_where(it => it.join is none and have_same_sides(it, step))
        is some(earlier) {
      same_sides_are_as_safe(earlier, step, notes)
    }
  }
}

// Where no step is ready, each subassembly has one row at most.
proof fn one_row_is_left(plan: Plan, to: Int, one: Id, other: Id) {
  spec marks = plan.outline.marks

  require plan.is_valid() and every step in steps_of(plan) { not step.is_ready(plan.glue) }
  require 0 <= to <= plan.outline.tray()
  require opening(marks, to) <= place(plan, one) < to
    and opening(marks, to) <= place(plan, other) < to
  decreases (to, 1)

  claim plan.glue.holds(one, other)

  middle = top(marks, to - 1)
  (upper, lower) = if place(plan, one) < place(plan, other) { (one, other) } else { (other, one) }
  if place(plan, lower) < middle {
    one_row_is_left(plan, middle, one, other)
  } else if place(plan, upper) >= middle {
    one_row_is_added(plan, to, one, other)
  } else {
    some_step_ends_at(plan, to - 1, upper, lower)
    if steps_of(plan).first_where(step => ends_at(plan, step, to - 1)) is some(step) {
      prove step.base.has(step.base[0]) and step.added.has(step.added[0])
      prove every id in step.base { plan.glue.holds(step.base[0], id) } by {
        one_row_is_left(plan, middle, step.base[0], id)
      }

      prove every id in step.added { plan.glue.holds(step.added[0], id) } by {
        one_row_is_added(plan, to, step.added[0], id)
      }

      prove step.is_ready(plan.glue)
    }
  }
}

proof fn one_row_is_added(plan: Plan, to: Int, one: Id, other: Id) {
  spec marks = plan.outline.marks

  require plan.is_valid() and every step in steps_of(plan) { not step.is_ready(plan.glue) }
  require 0 < to <= plan.outline.tray()
  require top(marks, to - 1) <= place(plan, one) < to
    and top(marks, to - 1) <= place(plan, other) < to
  decreases (to, 0)

  claim plan.glue.holds(one, other)

  prove marks[place(plan, one)] is :fragment(_) and marks[place(plan, other)] is :fragment(_)
  if marks[to - 1] is :end(_) {
    one_row_is_left(plan, to - 1, one, other)
  } else {
    places_are_pieces(plan, one)
  }
}

proof fn never_gets_stuck(work: Bench, ids: [Id]) {
  require is_sound(work.plan, work.notes)
  require has_nothing_to_glue(work)
  require every id in ids { place(work.plan, id) < work.plan.outline.tray() }
  claim every id in ids { work.plan.glue.holds(ids[0], id) } by {
    one_row_is_left(work.plan, work.plan.outline.tray(), ids[0], id)
  }
}
