import ./notation { read_plan, written_steps }

fn manual_for(text: Str, joins: [Str] = []) -> Text {
  written_steps(steps_of(read_plan(text, joins: joins)))
}

test "a subassembly is finished before it joins its parent" {
  expect manual_for("A(B(CD))E|") == "C+D B+CD A+BCD ABCD+E"
}

test "the tray, and subassemblies of one piece or none, add no steps" {
  expect manual_for("()(A)((B))|CD") == "A+B"
  expect manual_for("|AB") == ""
}

test "steps keep their numbers, in whichever order they're glued" {
  expect manual_for("(AB)(CD)E|", joins: ["CD"]) == "A+B C=D AB+CD ABCD+E"
  expect manual_for("(AB)(CD)E|", joins: ["CD", "AB", "BC"]) == "A=B C=D AB=CD ABCD+E"
}

test "a glued piece on the tray still lists its joins" {
  expect manual_for("AB|CD", joins: ["CD"]) == "A+B C=D"
}

test "a later join holds two pieces whose own join was dissolved" {
  expect manual_for("ABCDE|", joins: ["AB", "CD", "BE CE"]) == "A=B C=D ABCD=E"
}

test "a step is ready once both of its sides are glued" {
  started = read_plan("(AB)(CD)E|", joins: ["AB"])
  expect steps_of(started).map(step => step.is_ready(started.glue)) == [false, true, false, false]
}
