import random
import ./bones { tangle }
import ./manual { steps_of }
import ./notation { read_specimen }

// The answers of both checks, before and after the first step is glued.
fn dead_end_found(take work: Bench) -> (Bool, Bool) {
  step = steps_of(work.plan)[0]
  is_asked = loses_last_order(work, step)
  work.mark_glued(step)
  (is_asked, has_glue_in_the_way(work))
}

test "a dead end is found among 26 fragments, unless that would take long" {
  chain = "DE EF FG GH HI IJ JK KL LM MN NO OP PQ QR RS ST TU UV VW WX XY YZ"
  long = read_specimen("AB|CDEFGHIJKLMNOPQRSTUVWXYZ", "AB AC BD {chain}", traps: "CAD DBC")
  expect dead_end_found(long) == (true, true)

  // Even Find an order gives up on this one.
  var rng = random.new(4)
  var knotted = tangle(edit rng, 26, 0.12 + rng.float() * 0.2, rng.between(9, 60))
  contact = knotted.notes.contacts[0]
  for id in [contact.first, contact.second] { knotted.rearrange(:move(:fragment(id), :tray)) }
  expect dead_end_found(knotted) == (false, false)
}
