// Finds an order that works, or the reason why there's none.
import ./bench { Bench }
import ./bits { has, has_all }
import ./fragment { Id }
import ./glue { Join }
import ./layout { lay_out }
import ./manual { Step, steps_of }
import ./notes { Notes, Trap }
import ./outline { Outline }
import ./plan { Plan }
import ./puzzle { Puzzle }
import ./search { Effort, Search }
import ./warnings { check_steps, open_traps, sides_touch, warnings_of }

const most_always_answered = 12

// This takes about two seconds in a browser.
const most_effort = 2_000_000

// A check that comes with every move or mark gets about a twentieth of a second.
const most_effort_in_passing = 50_000

pub type Answer =
  | already_works
  | proposal(Outline)
  | unlinked(sets: List<List<Id>>)
  | traps_conflict(List<Trap>)
  | glue_in_the_way(List<Join>)
  | gave_up

pub fn find_order(work: Bench) -> Answer {
  claim if result is :proposal(order) {
    order.has_same_fragments(work.plan.outline)
      and warnings_of(Plan { outline: order, glue: work.plan.glue }, work.notes).is_empty()
  }

  claim if result is :already_works { warnings_of(work.plan, work.notes).is_empty() }

  var effort = effort_for(work, most_effort)
  answer_for(work.plan, work.notes, edit effort) catch _ { :gave_up }
}

// Whether an order works now, and none would with this step glued. It's false if the search gives
// up.
pub fn loses_last_order(work: Bench, step: Step) -> Bool {
  var glued = copy work
  glued.mark_glued(step)
  works_only_before(work, work.plan, glued.plan)
}

// Whether `find_order` would name joins to dissolve. It's false if the search gives up.
pub fn has_glue_in_the_way(work: Bench) -> Bool {
  works_only_before(work, Plan { outline: work.plan.outline }, work.plan)
}

fn works_only_before(work: Bench, before: Plan, after: Plan) -> Bool {
  if before.glue == after.glue { return false }
  var effort = effort_for(work, most_effort_in_passing)
  (not some_order_works(after, work.notes, edit effort)
      and some_order_works(before, work.notes, edit effort)) catch _ {
    false
  }
}

fn effort_for(work: Bench, most: Int) -> Effort {
  Effort(if work.fragments.size <= most_always_answered { none } else { most })
}

fn answer_for(current: Plan, notes: Notes, edit effort: Effort) -> Answer {
  puzzle = Puzzle(current, notes)
  if warnings_of(current, notes).is_empty() and has_all(puzzle.in_outline, puzzle.to_place()) {
    return :already_works
  }

  if some_order_works(current, notes, edit effort) {
    order = lay_out(current, puzzle, edit effort)
    if not order.lists_the_same(current.outline)
        or not warnings_of(Plan { outline: order, glue: current.glue }, notes).is_empty() {
      panic("the search and the manual disagree")
    }

    return :proposal(order)
  }

  unglued = Plan { outline: current.outline }
  sets = Puzzle(unglued, notes).sets_in_outline()
  if sets.size > 1 { return :unlinked(sets) }

  if not some_order_works(unglued, notes, edit effort) {
    return :traps_conflict(whittled(notes.traps, traps => {
      not some_order_works(unglued, Notes { contacts: notes.contacts, traps }, edit effort)
    }))
  }

  enough = whittled(joins_in_manual(current), joins => {
    some_order_works(freed_of(current, joins), notes, edit effort)
  })

  :glue_in_the_way(needed_among(enough, current, notes, edit effort) else panic("all are enough"))
}

// Whether this fragment would be left on the tray, for want of a contact, if nothing were glued.
pub fn is_stranded(work: Bench, id: Id) -> Bool {
  not has(Puzzle(Plan { outline: work.plan.outline }, work.notes).to_place(), id)
}

fn some_order_works(current: Plan, notes: Notes, edit effort: Effort) -> Bool {
  effort.spend(1000 + 10 * notes.traps.size + 200 * current.glue.joins.size)

  // No order lifts the warning of a step that's glued, even on the tray.
  glued = steps_of(current).filter(step => step.join is not none)
  if not check_steps(glued, notes, current.glue).is_empty() { return false }

  var search = Search(Puzzle(current, notes))
  search.can_build(search.puzzle.to_place(), edit effort)
}

// Each of these has its own Dissolve button.
fn joins_in_manual(current: Plan) -> List<Join> {
  steps_of(current).filter_map(step => step.join)
    + current.glue.late_bonds().map(bond => Join { bonds: [bond] })
}

fn freed_of(current: Plan, joins: [Join]) -> Plan {
  var freed = copy current
  for join in joins { freed.glue.dissolve(join) }
  freed
}

// Two joins can each hold the other's trapped fragment in place, so that both can stay though
// neither can alone. This spares each join that some choice among the later ones lets it spare, and
// returns the rest. It returns none if no choice lets an order work.
fn needed_among(joins: [Join], current: Plan, notes: Notes, edit effort: Effort) -> List<Join>? {
  if joins.is_empty() {
    return if some_order_works(current, notes, edit effort) { some([]) } else { none }
  }

  var going = joins.filter(join => {
    least = freed_of(current, joins.filter(other => other != join))
    not might_work(current, least, notes, edit effort)
  })

  if going.is_empty() {
    if needed_among(joins[1..], current, notes, edit effort) is some(needed) { return needed }
    going.push(joins[0])
  }

  undecided = joins.filter(join => not going.has(join))
  needed = try needed_among(undecided, freed_of(current, going), notes, edit effort)
  joins.filter(join => going.has(join) or needed.has(join))
}

// Returns false only if no order works with any glue from that of `least` up to that of `most`.
fn might_work(most: Plan, least: Plan, notes: Notes, edit effort: Effort) -> Bool {
  effort.spend(1000)

  // Dissolving other joins gives no shared break to a whole join that lacks one.
  staying = most.glue.joins.filter(join => least.glue.joins.has(join))
  for step in steps_of(most) {
    if step.join is some(join) and staying.has(join) and not sides_touch(step, notes) {
      return false
    }
  }

  // At best, the other glue stands in for a contact, and holds a trapped fragment in place.
  var hopeful = Notes { contacts: notes.contacts, traps: open_traps(notes, most.glue) }
  for bond in most.glue.joins.flat_map(join => join.bonds) {
    hopeful.set_touching(bond.base, bond.added, true)
  }

  // That's no guide if it changes which pieces have to be placed.
  Puzzle(least, hopeful).to_place() != Puzzle(least, notes).to_place()
    or some_order_works(least, hopeful, edit effort)
}

// All of the items are enough, and none at all isn't. This drops them, in ever shorter runs, until
// those that are left are enough, but wouldn't be without any one of them.
fn whittled<T: Copy + Owned, E>(items: [T], is_enough: fn([T]) -> Bool fails E) -> List<T> {
  var kept: List<T> = items, run = items.size
  loop {
    run = run.ceil_div(2)
    before = kept.size
    var at = 0
    while at < kept.size {
      fewer = kept[..at] + kept[min(at + run, kept.size)..]
      if not fewer.is_empty() and is_enough(fewer) { kept = fewer } else { at += run }
    }

    // Dissolving a join can bring on a warning, so one that was needed may not be any longer.
    if run <= 1 and kept.size == before { return kept }
  }
}
