// Finds an order that works, or the reason why there's none.
import ./bench { Bench }
import ./bits { has, has_all }
import ./culprits { conflicting_traps, joins_to_dissolve }
import ./feasibility { effort_for, some_order_works }
import ./fragment { Id }
import ./glue { Join }
import ./layout { lay_out }
import ./notes { Notes, Trap }
import ./outline { Outline }
import ./plan { Plan }
import ./puzzle { Puzzle }
import ./search { Effort }
import ./warnings { warnings_of }

// This takes about two seconds in a browser.
const most_effort = 2_000_000

pub type Answer =
  | already_works
  | proposal(Outline)
  | unlinked(sets: List<List<Id>>)
  | traps_conflict(List<Trap>)
  | glue_in_the_way(List<Join>)
  | gave_up

pub fn find_order(work: Bench) -> Answer {
  claim if result is :proposal(order) {
    order.has_same_fragments(work.plan.outline)
      and warnings_of(Plan { outline: order, glue: work.plan.glue }, work.notes).is_empty()
  }

  claim if result is :already_works { warnings_of(work.plan, work.notes).is_empty() }

  var effort = effort_for(work, most_effort)
  answer_for(work.plan, work.notes, edit effort) catch _ { :gave_up }
}

fn answer_for(current: Plan, notes: Notes, edit effort: Effort) -> Answer {
  puzzle = Puzzle(current, notes)
  if warnings_of(current, notes).is_empty() and has_all(puzzle.in_outline, puzzle.to_place()) {
    return :already_works
  }

  if some_order_works(current, notes, edit effort) {
    order = lay_out(current, puzzle, edit effort)
    if not order.lists_the_same(current.outline)
        or not warnings_of(Plan { outline: order, glue: current.glue }, notes).is_empty() {
      panic("the search and the manual disagree")
    }

    return :proposal(order)
  }

  unglued = current.without_glue()
  sets = Puzzle(unglued, notes).sets_in_outline()
  if sets.size > 1 { return :unlinked(sets) }

  if not some_order_works(unglued, notes, edit effort) {
    return :traps_conflict(conflicting_traps(unglued, notes, edit effort))
  }

  :glue_in_the_way(joins_to_dissolve(current, notes, edit effort))
}

// Whether this fragment would be left on the tray, for want of a contact, if nothing were glued.
pub fn is_stranded(work: Bench, id: Id) -> Bool {
  not has(Puzzle(work.plan.without_glue(), work.notes).to_place(), id)
}
