// The quick checks for glue that leaves no way to finish, which come with every move or mark.
import ./bench { Bench }
import ./feasibility { effort_for, some_order_works }
import ./glue { Glue }
import ./manual { Step }
import ./plan { Plan }

// This takes about a twentieth of a second in a browser, so that no move or mark lags.
const most_effort = 50_000

// Whether an order works now, and none would with this step glued. It's false if the search gives
// up.
pub fn loses_last_order(work: Bench, step: Step) -> Bool {
  var glued = copy work
  glued.mark_glued(step)
  is_stuck_since(glued, work.plan.glue)
}

// Whether `find_order` would name joins to dissolve. It's false if the search gives up.
pub fn has_glue_in_the_way(work: Bench) -> Bool { is_stuck_since(work, Glue { joins: [] }) }

// Whether no order works on this bench, though one would if it had just the `earlier` glue.
fn is_stuck_since(work: Bench, earlier: Glue) -> Bool {
  if earlier == work.plan.glue { return false }
  var effort = effort_for(work, most_effort)
  (not some_order_works(work.plan, work.notes, edit effort)
      and some_order_works(Plan { ..work.plan, glue: earlier }, work.notes, edit effort)) catch _ {
    false
  }
}
