import ./notation { read_notes, read_plan, written }

// B is a wedge between A and C, and D touches only C.
fn advised(text: Str, joins: [Str] = []) -> Text? {
  var current = read_plan(text, joins: joins)
  found = try advise(current, read_notes("AB BC AC CD", traps: "BAC"))
  current.move(found.row, found.before)
  written(current.outline.marks)
}

test "advice frees a wedge, closes a gap, and then empties the tray" {
  expect advised("ACBD|") == "ABCD|"
  expect advised("AC|BD") == "ABC|D"
  expect advised("ADBC|") == "ABCD|"
  expect advised("ABC|D") == "ABCD|"
}

test "there's no advice for a sound plan, or where no move helps" {
  expect advised("ABCD|") is none
  expect advised("ABCD|E") is none
  expect advised("ACBD|", joins: ["AC"]) is none
}

test "there's advice just when some move helps, and it's such a move" (moves: [(u8, u8); 4]) {
  notes = read_notes("AB BC AC CD DE EF", traps: "BAC")
  var current = read_plan("(ABC)D(EF)|")
  for (from, to) in moves {
    rows = current.rows()
    current.move(rows[Int(from) % rows.size], rows.get(Int(to) % (rows.size + 3)))
  }

  var helpful = List<Advice>()
  for row in current.rows() {
    for before in current.rows()[..=current.outline.tray()] {
      var tried = copy current
      tried.move(row, before)
      if trouble(tried, notes) < trouble(current, notes) { helpful.push(Advice { row, before }) }
    }
  }

  match advise(current, notes) {
    some(found) => expect helpful.has(found)
    none => expect helpful.is_empty()
  }
}
