// Decides whether any order works, and sets how much effort a question about that may take.
import ./bench { Bench }
import ./manual { steps_of }
import ./notes { Notes }
import ./plan { Plan }
import ./puzzle { Puzzle }
import ./search { Effort, Search }
import ./warnings { check_steps }

const most_always_answered = 12

// A search counts only its own steps, but a manual and a puzzle are worked out before each one. If
// that were free, thousands of easy searches could keep the page waiting and never reach the limit.
// These are rough prices for it, since each trap is checked and each join is retraced.
pub const setup_price = 1000
const price_per_trap = 10
const price_per_join = 200

// `most` is the limit for a large bench. A small one has none.
pub fn effort_for(work: Bench, most: Int) -> Effort {
  Effort(if work.fragments.size <= most_always_answered { none } else { most })
}

// Fails with `GaveUp` if the effort runs out.
pub fn some_order_works(current: Plan, notes: Notes, edit effort: Effort) -> Bool {
  effort.spend(
    setup_price + price_per_trap * notes.traps.size + price_per_join * current.glue.joins.size
  )

  // No order lifts the warning of a step that's glued, even on the tray.
  glued = steps_of(current).filter(step => step.join is not none)
  if not check_steps(glued, notes, current.glue).is_empty() { return false }

  var search = Search(Puzzle(current, notes))
  search.can_build(search.puzzle.to_place(), edit effort)
}
