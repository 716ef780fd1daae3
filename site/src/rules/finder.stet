// Finds an order that works, or the reason why there's none.
import ./bench { Bench }
import ./bits { has, has_all }
import ./feasibility { effort_for, setup_price, some_order_works }
import ./fragment { Id }
import ./glue { Join }
import ./layout { lay_out }
import ./manual { steps_of }
import ./notes { Notes, Trap }
import ./outline { Outline }
import ./plan { Plan }
import ./puzzle { Puzzle }
import ./search { Effort }
import ./warnings { open_traps, sides_touch, warnings_of }

// This takes about two seconds in a browser.
const most_effort = 2_000_000

pub type Answer =
  | already_works
  | proposal(Outline)
  | unlinked(sets: List<List<Id>>)
  | traps_conflict(List<Trap>)
  | glue_in_the_way(List<Join>)
  | gave_up

pub fn find_order(work: Bench) -> Answer {
  claim if result is :proposal(order) {
    order.has_same_fragments(work.plan.outline)
      and warnings_of(Plan { outline: order, glue: work.plan.glue }, work.notes).is_empty()
  }

  claim if result is :already_works { warnings_of(work.plan, work.notes).is_empty() }

  var effort = effort_for(work, most_effort)
  answer_for(work.plan, work.notes, edit effort) catch _ { :gave_up }
}

fn answer_for(current: Plan, notes: Notes, edit effort: Effort) -> Answer {
  puzzle = Puzzle(current, notes)
  if warnings_of(current, notes).is_empty() and has_all(puzzle.in_outline, puzzle.to_place()) {
    return :already_works
  }

  if some_order_works(current, notes, edit effort) {
    order = lay_out(current, puzzle, edit effort)
    if not order.lists_the_same(current.outline)
        or not warnings_of(Plan { outline: order, glue: current.glue }, notes).is_empty() {
      panic("the search and the manual disagree")
    }

    return :proposal(order)
  }

  unglued = current.without_glue()
  sets = Puzzle(unglued, notes).sets_in_outline()
  if sets.size > 1 { return :unlinked(sets) }

  if not some_order_works(unglued, notes, edit effort) {
    return :traps_conflict(whittled(notes.traps, traps => {
      not some_order_works(unglued, Notes { contacts: notes.contacts, traps }, edit effort)
    }))
  }

  enough = whittled(joins_in_manual(current), joins => {
    some_order_works(freed_of(current, joins), notes, edit effort)
  })

  :glue_in_the_way(needed_among(enough, current, notes, edit effort) else panic("all are enough"))
}

// Whether this fragment would be left on the tray, for want of a contact, if nothing were glued.
pub fn is_stranded(work: Bench, id: Id) -> Bool {
  not has(Puzzle(work.plan.without_glue(), work.notes).to_place(), id)
}

// Each of these has its own Dissolve button.
fn joins_in_manual(current: Plan) -> List<Join> {
  steps_of(current).filter_map(step => step.join)
    + current.glue.late_bonds().map(bond => Join { bonds: [bond] })
}

fn freed_of(current: Plan, joins: [Join]) -> Plan {
  var freed = copy current
  for join in joins { freed.glue.dissolve(join) }
  freed
}

// Two joins can each hold the other's trapped fragment in place, so that both can stay though
// neither can alone. This spares each join that some choice among the later ones lets it spare, and
// returns the rest. It returns none if no choice lets an order work.
fn needed_among(joins: [Join], current: Plan, notes: Notes, edit effort: Effort) -> List<Join>? {
  if joins.is_empty() {
    return if some_order_works(current, notes, edit effort) { some([]) } else { none }
  }

  var going = joins.filter(join => {
    least = freed_of(current, joins.filter(other => other != join))
    not might_work(current, least, notes, edit effort)
  })

  if going.is_empty() {
    if needed_among(joins[1..], current, notes, edit effort) is some(needed) { return needed }
    going.push(joins[0])
  }

  undecided = joins.filter(join => not going.has(join))
  needed = try needed_among(undecided, freed_of(current, going), notes, edit effort)
  joins.filter(join => going.has(join) or needed.has(join))
}

// Returns false only if no order works with any glue from that of `least` up to that of `most`.
fn might_work(most: Plan, least: Plan, notes: Notes, edit effort: Effort) -> Bool {
  // This is often settled without a search, but it has a manual to work out even then.
  effort.spend(setup_price)

  // Dissolving other joins gives no shared break to a whole join that lacks one.
  staying = most.glue.joins.filter(join => least.glue.joins.has(join))
  for step in steps_of(most) {
    if step.join is some(join) and staying.has(join) and not sides_touch(step, notes) {
      return false
    }
  }

  // At best, the other glue stands in for a contact, and holds a trapped fragment in place.
  var hopeful = Notes { contacts: notes.contacts, traps: open_traps(notes, most.glue) }
  for bond in most.glue.joins.flat_map(join => join.bonds) {
    hopeful.set_touching(bond.base, bond.added, true)
  }

  // That's no guide if it changes which pieces have to be placed.
  Puzzle(least, hopeful).to_place() != Puzzle(least, notes).to_place()
    or some_order_works(least, hopeful, edit effort)
}

// All of the items are enough, and none at all isn't. This drops them, in ever shorter runs, until
// those that are left are enough, but wouldn't be without any one of them.
fn whittled<T: Copy + Owned, E>(items: [T], is_enough: fn([T]) -> Bool fails E) -> List<T> {
  var kept: List<T> = items, run = items.size
  loop {
    run = run.ceil_div(2)
    before = kept.size
    var at = 0
    while at < kept.size {
      fewer = kept[..at] + kept[min(at + run, kept.size)..]
      if not fewer.is_empty() and is_enough(fewer) { kept = fewer } else { at += run }
    }

    // Dissolving a join can bring on a warning, so one that was needed may not be any longer.
    if run <= 1 and kept.size == before { return kept }
  }
}
