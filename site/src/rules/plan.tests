import ./notation { ids, mark, read_plan, spelled, written }

test "fragments that are glued through another are one piece, with one row" {
  glued = read_plan("ABCD|", joins: ["AB", "BC"])
  expect spelled(glued.piece(2)) == "ABC"
  expect written(glued.rows()) == "AD|"
}

test "a glued piece moves as one" {
  var glued = read_plan("AB(C)|", joins: ["AB"])
  glued.move(mark("A"), :end(1))
  expect written(glued.outline.marks) == "(CAB)|"
  glued.move(mark("A"), none)
  expect written(glued.outline.marks) == "(C)|AB"
}

test "a subassembly shows until it's glued into something larger" {
  expect written(read_plan("(AB)(CD)E|", joins: ["AB", "CD"]).rows()) == "(A)(C)E|"
  expect written(read_plan("(AB)(CD)E|", joins: ["AB", "CD", "BC"]).rows()) == "AE|"
}

test "a subassembly doesn't carry off a fragment that's glued to a piece outside it" {
  var glued = read_plan("A(BC)|", joins: ["AB"])
  glued.move(:start(1), none)
  expect written(glued.outline.marks) == "AB|C"
}

test "a new subassembly takes a row's place, or goes last for a loose one" {
  var wrapped = read_plan("ABC|D", joins: ["AB"])
  wrapped.wrap(mark("A"), "Head")
  wrapped.wrap(mark("D"), "Knee")
  expect written(wrapped.outline.marks) == "(AB)C(D)|"
  expect wrapped.outline.name_of(2) == "Knee"
}

test "a piece keeps the subassemblies that it hides, unless it's put on the tray" {
  var glued = read_plan("(AB)(CD)E|F", joins: ["AB", "CD", "BC"])
  glued.move(mark("A"), :tray)
  glued.move(mark("F"), mark("A"))
  glued.wrap(mark("A"), "Whole")
  expect written(glued.outline.marks) == "EF((AB)(CD))|"
  glued.move(mark("A"), none)
  expect written(glued.outline.marks) == "EF()|ABCD"
}

// Returns the rows after a subassembly is made from these fragments, and then all of the marks.
fn gathered(order: Str, joins: [Str], typed: Str) -> Text {
  var changed = read_plan(order, joins: joins)
  _ = changed.gather("New", ids(typed))
  "{written(changed.rows())} {written(changed.outline.marks)}"
}

test gathered {
  "A(B(C))D|EF", [], "FCA"                   => "(B())D(FCA)|E (B())D(FCA)|E"
  // A glued piece goes where it's first named, and brings the subassemblies that it hides.
  "ABC|", ["AB"], "BCA"                      => "(AC)| (ABC)|"
  "C|AB", ["AB"], "CBA"                      => "(CA)| (CAB)|"
  "((AB)(CD))E|", ["AB", "CD", "BC"], "DCBA" => "()E(A)| ()E((AB)(CD))|"
  // B is seen in A's row, so its subassembly is left empty, and doesn't vanish into that piece.
  "A(BC)|", ["AB"], "C"                      => "A()(C)| AB()(C)|"
  // With no fragments, nothing moves.
  "A(BC)|", ["AB"], ""                       => "A(C)()| A(BC)()|"
}
