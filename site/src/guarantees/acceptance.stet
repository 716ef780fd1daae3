// What accepting a proposed order does to the bench. The page never runs this file, which is only
// here to be proved.
import ../rules/bench { Bench }
import ../rules/finder { find_order }
import ../rules/warnings { warnings_of }

// Returns none if nothing is proposed. Like any bench, the result has every fragment exactly once.
pub fn after_accepting(start: Bench) -> Bench? {
  claim if result is some(work) {
    warnings_of(work.plan, work.notes).is_empty()
      and identical(work.plan.glue, start.plan.glue)
      and identical(work.notes, start.notes)
      and identical(work.fragments, start.fragments)
  }

  :proposal(order) = find_order(start) else return none
  var work = copy start
  work.rearrange(:adopt(order))
  work
}

// Undo is never refused, and brings back the whole bench, and so its names and its warnings.
pub fn after_accepting_and_undoing(start: Bench) -> Bench {
  claim succeeds and identical(result, start)

  var work = after_accepting(start) else return start
  work.restore_order(start)
  work
}
