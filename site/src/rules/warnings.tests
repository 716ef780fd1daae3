import ./fragment { letter }
import ./notation { read_notes, read_plan }

// B is a wedge between A and C, and D lies along all three. E touches only D.
fn warned(text: Str, joins: [Str] = []) -> List<Text> {
  notes = read_notes("AB BC AC AD BD CD DE", traps: "BAC")
  current = read_plan(text, joins: joins)
  warnings_of(current, notes).map(warning => match warning.problem {
    :lockout(trap) => "{warning.step + 1} shuts out {letter(trap.piece)}"
    :no_shared_break => "{warning.step + 1} has no break"
  })
}

test "a wedge that goes in before its second neighbor is safe" {
  expect warned(each("ABCDE|", "A(BC)DE|", "BCADE|", "AB|CDE", "|ABCDE")).is_empty()
}

test "only the step that closes the gap is blamed" {
  expect warned("ACDEB|") == ["1 shuts out B"]
  expect warned("B(CA)DE|") == ["1 shuts out B"]
  expect warned("(DE)ACB|") == ["3 shuts out B"]
}

test "a wedge on the tray can be shut out" { expect warned("AC|BDE") == ["1 shuts out B"] }

test "a join that's already glued is blamed too, even on the tray" {
  expect warned("DE|ACB", joins: ["AC"]) == ["2 shuts out B"]
}

test "a step needs a break between any fragment of one side and any of the other" {
  expect warned("DAE|BC").is_empty()
  expect warned("AEDCB|") == ["1 has no break", "3 shuts out B"]
}

test "each part of a join that has come apart can shut a piece out" {
  // D+A was glued to E+C, and then the joins inside both sides were dissolved.
  expect warned("DEBAC|", joins: ["DE AC"]) == ["3 shuts out B"]
}

test "a fragment that's shut out twice goes by the earlier step" {
  // Step 2 has no shared break, which shuts nothing out.
  notes = read_notes("AB CD", traps: "ECD FCD EAB")
  blamed = shut_out_by(warnings_of(read_plan("ABCD|EF"), notes))
  expect blamed.map((id, at) => "{letter(id)}{at + 1}") == ["E1", "F3"]
}
