import ./notation { ids, mark, read_outline, written }

fn after_move(text: Str, item: Mark, before: Mark?) -> Text {
  var moved = read_outline(text)
  carried: List<Mark> = if item is :start(group) { moved.span(group) } else { [item] }
  moved.move(carried, before)
  written(moved.marks)
}

test "a fragment moves into a subassembly, out of it, and to and from the tray" {
  expect after_move("A(BC)|D", mark("A"), mark("C")) == "(BAC)|D"
  expect after_move("A(BC)|D", mark("D"), :end(1)) == "A(BCD)|"
  expect after_move("A(BC)|D", mark("B"), :tray) == "A(C)B|D"
  expect after_move("A(BC)|D", mark("B"), none) == "A(C)|DB"
}

test "a subassembly moves with all that it holds, but not into itself" {
  expect after_move("(A(B))(C)|", :start(1), :end(3)) == "(C(A(B)))|"
  expect after_move("(A(B))(C)|", :start(1), :end(2)) == "(A(B))(C)|"
}

test "a subassembly that's put on the tray is broken up" {
  expect after_move("(A(B))C|D", :start(1), mark("D")) == "C|ABD"
}

test "ungrouping leaves the contents in place" {
  var nested = read_outline("A(B(C))D|")
  nested.ungroup(1)
  expect written(nested.marks) == "AB(C)D|"
}

test "new fragments go on the tray" {
  var changed = read_outline("A(BC)|D")
  changed.set_fragments(ids("EACD"))
  expect written(changed.marks) == "A(C)|DE"
}

test "crossed, unclosed, repeated and loose brackets are refused" {
  expect is_well_nested([:start(1), :start(2), :end(2), :end(1), :tray])
  expect not is_well_nested([:start(1), :start(2), :end(1), :end(2), :tray])
  expect not is_well_nested([:start(1), :tray])
  expect not is_well_nested([:start(1), :end(1), :start(1), :end(1), :tray])
  expect not is_well_nested([:tray, :start(1), :end(1)])
  expect not is_well_nested([])
}

test "a new subassembly gets a number of its own, whichever are in use" (used: Set<GroupId>) {
  var numbered = Outline()
  numbered.lay_out(used.keys().flat_map(group => [Mark.start(group), :end(group)]) + [Mark.tray])
  added = numbered.add_group("New")
  expect not used.has(added)
}
