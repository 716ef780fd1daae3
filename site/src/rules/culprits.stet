// When no order works, these choose the traps or the joins to name, with none that's needless.
import ./feasibility { setup_price, some_order_works }
import ./glue { Join }
import ./manual { steps_of }
import ./notes { Notes, Trap }
import ./plan { Plan }
import ./puzzle { Puzzle }
import ./search { Effort }
import ./warnings { open_traps, sides_touch }

// This is for a plan with no glue, where no order works but one would if there were no traps.
// Dropping a trap never loses an order, so if no one of those left can be spared, no several can.
pub fn conflicting_traps(unglued: Plan, notes: Notes, edit effort: Effort) -> List<Trap> {
  whittled(notes.traps, traps => {
    not some_order_works(unglued, Notes { contacts: notes.contacts, traps }, edit effort)
  })
}

// This is for a plan where no order works, but one would with no glue.
//
// It takes two passes. `whittled` is quick, but can leave joins that could only be spared together.
// `needed_among` finds those, but may have to try every choice among the joins that it's given, so
// it gets only the few that are left.
pub fn joins_to_dissolve(current: Plan, notes: Notes, edit effort: Effort) -> List<Join> {
  enough = whittled(joins_in_manual(current), joins => {
    some_order_works(freed_of(current, joins), notes, edit effort)
  })

  needed_among(enough, current, notes, edit effort) else panic("all are enough")
}

// Each of these has its own Dissolve button.
fn joins_in_manual(current: Plan) -> List<Join> {
  steps_of(current).filter_map(step => step.join) + current.glue.late_joins()
}

fn freed_of(current: Plan, joins: [Join]) -> Plan {
  var freed = copy current
  for join in joins { freed.glue.dissolve(join) }
  freed
}

// Two joins can each hold the other's trapped fragment in place, so that both can stay though
// neither can alone. This spares each join that some choice among the later ones lets it spare, and
// returns the rest. It returns none if no choice lets an order work.
fn needed_among(joins: [Join], current: Plan, notes: Notes, edit effort: Effort) -> List<Join>? {
  if joins.is_empty() {
    return if some_order_works(current, notes, edit effort) { some([]) } else { none }
  }

  var going = joins.filter(join => {
    least = freed_of(current, joins.filter(other => other != join))
    not might_work(current, least, notes, edit effort)
  })

  if going.is_empty() {
    if needed_among(joins[1..], current, notes, edit effort) is some(needed) { return needed }
    going.push(joins[0])
  }

  undecided = joins.filter(join => not going.has(join))
  needed = try needed_among(undecided, freed_of(current, going), notes, edit effort)
  joins.filter(join => going.has(join) or needed.has(join))
}

// Returns false only if no order works with any glue from that of `least` up to that of `most`.
fn might_work(most: Plan, least: Plan, notes: Notes, edit effort: Effort) -> Bool {
  // This is often settled without a search, but it has a manual to work out even then.
  effort.spend(setup_price)

  // Dissolving other joins gives no shared break to a whole join that lacks one.
  staying = most.glue.joins.filter(join => least.glue.joins.has(join))
  for step in steps_of(most) {
    if step.join is some(join) and staying.has(join) and not sides_touch(step, notes) {
      return false
    }
  }

  // At best, the other glue stands in for a contact, and holds a trapped fragment in place.
  var hopeful = Notes { contacts: notes.contacts, traps: open_traps(notes, most.glue) }
  for bond in most.glue.bonds() { hopeful.set_touching(bond.base, bond.added, true) }

  // That's no guide if it changes which pieces have to be placed.
  Puzzle(least, hopeful).to_place() != Puzzle(least, notes).to_place()
    or some_order_works(least, hopeful, edit effort)
}

// All of the items are enough, and none at all isn't. This drops them, in ever shorter runs, until
// those that are left are enough, but wouldn't be without any one of them.
fn whittled<T: Copy + Owned, E>(items: [T], is_enough: fn([T]) -> Bool fails E) -> List<T> {
  var kept: List<T> = items, run = items.size
  loop {
    run = run.ceil_div(2)
    before = kept.size
    var at = 0
    while at < kept.size {
      fewer = kept[..at] + kept[min(at + run, kept.size)..]
      if not fewer.is_empty() and is_enough(fewer) { kept = fewer } else { at += run }
    }

    // Dissolving a join can bring on a warning, so one that was needed may not be any longer.
    if run <= 1 and kept.size == before { return kept }
  }
}
