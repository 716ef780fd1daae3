import ./fragment { Spot }
import ./notation { mark, read_join, read_outline, read_specimen, written, written_steps }
import ./sample { femur }
import ./warnings { warnings_of }

fn Bench.glue_step(edit self, number: Int) { @mark_glued(steps_of(@plan)[number - 1]) }

test "the sample starts with one lockout, which one move solves" {
  var sample = femur()
  expect written(sample.plan.rows()) == "(ABC)(DEFH)(IJK)|G"
  expect warnings_of(sample.plan, sample.notes).map(found => found.step + 1) == [3]
  sample.rearrange(:move(mark("F"), mark("E")))
  expect warnings_of(sample.plan, sample.notes).is_empty()
}

test "a step isn't glued early, twice or without a shared break" {
  var sample = femur()
  first = steps_of(sample.plan)[0]
  sample.glue_step(2)
  sample.mark_glued(first)
  sample.mark_glued(first)
  sample.notes.set_touching(3, 4, false)
  sample.glue_step(3)
  expect written_steps(steps_of(sample.plan)[..3]) == "A=B AB+C D+E"
}

test "dissolving one join leaves the others holding" {
  var sample = femur()
  sample.rearrange(:move(mark("F"), none))
  sample.glue_step(3)
  sample.glue_step(4)
  sample.dissolve(sample.plan.glue.joins[0])
  expect written_steps(steps_of(sample.plan)[2..4]) == "E=H D+EH"
}

test "an order can't come back while a join that it lacks is glued" {
  var sample = femur()
  sample.rearrange(:move(mark("F"), mark("E")))
  sample.glue_step(1)
  sample.glue_step(3)
  expect sample.restore_order(femur()) fails GluedSince { step: 2 }
  sample.dissolve(sample.plan.glue.joins[1])
  sample.restore_order(femur())
  expect written(sample.plan.rows()) == "(AC)(DEFH)(IJK)|G"
}

test "an order comes back without the fragments that have gone, and with those that are new" {
  var sample = femur()
  sample.remove_fragment(0)
  sample.set_fragment(11, Fragment { name: "Chip", spot: Spot { x: 300, y: 150 } })
  sample.restore_order(femur())
  expect written(sample.plan.rows()) == "(BC)(DEFH)(IJK)|GL"
}

// A+B is glued to C+D along A–C and B–D, and then A–B and C–D are dissolved.
fn come_apart() -> Bench {
  var square = read_specimen("(AB)(CD)|", "AB CD AC BD")
  for number in 1..=3 { square.glue_step(number) }
  square.dissolve(read_join("AB"))
  square.dissolve(read_join("CD"))
  square
}

test "each part of a join that has come apart has its own step, and is dissolved by itself" {
  var square = come_apart()
  steps = steps_of(square.plan)
  expect written_steps(steps) == "A=C B=D AC+BD"
  square.dissolve(steps[0].join else panic("it's glued"))
  expect written_steps(steps_of(square.plan)) == "B=D A+BD ABD+C"
}

test "a join that came apart before a move doesn't stop its undo" {
  var square = come_apart()
  square.rearrange(:gather("Spare", []))
  square.glue_step(3)
  expect square.restore_order(come_apart()) succeeds
}

test "a note about a fragment that has just been removed isn't kept" {
  var sample = femur()
  sample.remove_fragment(0)
  before = copy sample
  sample.add_contact(0, 1)
  sample.add_trap(Trap { piece: 3, first: 0, second: 1 })
  expect sample == before
}

const a_b = Contact { first: 0, second: 1 }

// C holds A and B, whose own join was dissolved and has been glued again.
fn glued_again(order: Str) -> Bench {
  var work = read_specimen(order, "AB AC BC")
  for number in 1..=2 { work.glue_step(number) }
  work.dissolve(work.plan.glue.joins[0])
  work.glue_dry_break(a_b)
  work
}

test "a dry break's glue gets a step once nothing older holds it, even with its contact gone" {
  (order, whole, parted) = each(("ABC|", "AB=C", "A=B AB+C"), ("BAC|", "BA=C", "B=A BA+C"))
  var work = glued_again(order)
  work.remove_contact(0, 1)
  expect written_steps(steps_of(work.plan)) == whole and work.plan.glue.late_joins().size == 1
  work.dissolve(work.plan.glue.joins[0])
  expect written_steps(steps_of(work.plan)) == parted and work.plan.glue.late_joins().is_empty()
}

test "a dry break's glue stops an undo once it's on a step that the move brought in" {
  earlier = read_specimen("A(BC)D|", "AB BC AD BD CD")
  var work = read_specimen("ABCD|", "AB BC AD BD CD")
  for number in 1..=3 { work.glue_step(number) }
  work.dissolve(read_join("AB BC"))
  work.glue_dry_break(a_b)
  var undone = copy work
  expect undone.restore_order(earlier) succeeds
  work.dissolve(read_join("AD BD CD"))
  expect work.restore_order(earlier) fails GluedSince { step: 0 }
}

test "a dry break is listed once, even if a file has its contact twice" {
  var work = glued_again("ABC|")
  work.dissolve(read_join("AB"))
  work.notes.contacts.push(a_b)
  expect work.dry_breaks() == [a_b]
}

// Glues these steps of the order `now`, dissolves some joins, and tries to bring `earlier` back.
fn restored(earlier: Str, now: Str, glued: [Int], dissolved: [Str]) -> Text {
  contacts = "AB BC CD AD"
  var work = read_specimen(now, contacts)
  for number in glued { work.glue_step(number) }
  for join in dissolved { work.dissolve(read_join(join)) }
  work.restore_order(read_specimen(earlier, contacts)) catch refusal {
    return "step {refusal.step + 1} is in the way"
  }

  written_steps(steps_of(work.plan))
}

test restored {
  // The glued step is in both orders, though perhaps with another number or its sides swapped.
  "ABCD|", "ABDC|", [1], []        => "A=B AB+C ABC+D"
  "(CD)(AB)|", "ABCD|", [1], []    => "C+D A=B CD+AB"
  "BACD|", "ABCD|", [1], []        => "A=B BA+C BAC+D"
  // The earlier order has one of its sides elsewhere, or on the tray.
  "ABCD|", "ABDC|", [1, 2], []     => "step 2 is in the way"
  "DABC|", "ABCD|", [1], []        => "step 1 is in the way"
  "ACD|B", "ABCD|", [1], []        => "step 1 is in the way"
  "CD|AB", "ABCD|", [1], []        => "step 1 is in the way"
  // Only the join that's in the way has to be dissolved.
  "ABCD|", "ABDC|", [1, 2], ["AD"] => "A=B AB+C ABC+D"
  "ABCD|", "ABDC|", [1, 2], ["AB"] => "step 1 is in the way"
  "BCD|A", "ABCD|", [1, 2], ["AB"] => "B=C BC+D"
  // C is still on B, but A no longer is. That step is in neither order, but D's move didn't make
  // it.
  "ABC|D", "ABCD|", [1, 2], []     => "A=B AB=C"
  "ABC|D", "ABCD|", [1, 2], ["AB"] => "B=C A+BC"
}

test "an order is adopted only if it has just the bench's fragments" {
  var work = read_specimen("AB|C", "")
  for (text, wanted) in [("BA|", "AB|C"), ("BA|CD", "AB|C"), ("C(BA)|", "C(BA)|")] {
    work.rearrange(:adopt(read_outline(text)))
    expect written(work.plan.outline.marks) == wanted
  }
}
