import ../rules/notation { mark }
import ../rules/sample { femur }

// This shows that a real order meets the conditions of the proof.
test "the solved sample is glued whole in any order, with no warning on the way" (picks: [u8; 10]) {
  var work = femur()
  work.rearrange(:move(mark("F"), mark("E")))
  work.rearrange(:move(mark("G"), :tray))
  for pick in picks {
    ready = steps_of(work.plan).filter(step => step.is_ready(work.plan.glue))
    work = after_gluing_in_any_order(work, [ready[Int(pick) % ready.size]])
    expect warnings_of(work.plan, work.notes).is_empty()
  }

  expect work.plan.glue.is_one_piece(work.ids())
}
