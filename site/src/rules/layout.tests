import ./notation { read_notes, read_plan, written }

fn laid_out(current: Plan, contacts: Str, traps: Str) -> Outline {
  var effort = Effort(none)
  lay_out(current, Puzzle(current, read_notes(contacts, traps: traps)), edit effort)
}

fn order_for(text: Str, contacts: Str, traps: Str = "", joins: [Str] = []) -> Text {
  written(laid_out(read_plan(text, joins: joins), contacts, traps).marks)
}

test "each place goes to the lowest row that can be glued there" {
  expect order_for("C(BA)D|E", "AB BC CD DE") == "C(BA)DE|"
  expect order_for("ACBDE|", "AB BC CD DE") == "ABCDE|"
  expect order_for("AEBCD|", "AB BC CD DE") == "ABCDE|"
  expect order_for("ACD|B", "AB BC AC CD", traps: "BAC") == "ABCD|"
}

test "it places what's linked to the outline, or else the largest set" {
  expect order_for("C|FEDBA", "AB CD DF") == "CDF|EBA"
  expect order_for("|ABCDE", "AB CD DE") == "CDE|AB"
  expect order_for("|BCDA", "BC AD") == "DA|BC"
  expect order_for("|BA", "") == "A|B"

  // A set's size is in fragments, and not in pieces.
  expect order_for("|ABCDE", "AB CD DE", joins: ["CD", "DE"]) == "CDE|AB"
}

test "a subassembly gains only the loose pieces that it needs" {
  expect order_for("A(BD)|CE", "AB BC CD DE") == "A(BCD)E|"
  expect order_for("(AC)|BD", "AB BC CD") == "(ABC)D|"
  expect order_for("AB(C)|D", "AB BC CD", traps: "ABC DBC") == "AB(CD)|"
}

test "a subassembly is broken up only if it clashes with those that are kept" {
  expect order_for("((AC)B)(DE)|", "AB BC CD DE") == "(ABC)(DE)|"

  // Either could be kept, but they both need E.
  expect order_for("(AB)(CD)|E", "AE BE CE DE") == "(AEB)CD|"
}

test "empty and hidden subassemblies stay" {
  expect order_for("()A(()C)B()|", "AB BC") == "()AB(()C)()|"
  expect order_for("(A()C)B|", "AB BC") == "A()BC|"
  expect order_for("E(AB)CD|", "AB BC CD DE", joins: ["AB", "BC"]) == "ED(AB)C|"
}

test "a subassembly is added only where no row can go last, and gets a name of its own" {
  var current = read_plan("()|ABCDEF")
  current.outline.rename(1, "Subassembly 2")
  order = laid_out(current, "AB BC CD DE EF", "ABC DBC CDE FDE")
  expect written(order.marks) == "AB(CD)(EF)()|"
  expect order.groups().map(group => order.name_of(group))
    == ["Subassembly 1", "Subassembly 3", "Subassembly 2"]
}
