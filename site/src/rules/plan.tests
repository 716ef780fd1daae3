import ./notation { mark, read_plan, spelled, written }

test "fragments that are glued through another are one piece, with one row" {
  glued = read_plan("ABCD|", joins: ["AB", "BC"])
  expect spelled(glued.piece(2)) == "ABC"
  expect written(glued.rows()) == "AD|"
}

test "a glued piece moves as one" {
  var glued = read_plan("AB(C)|", joins: ["AB"])
  glued.move(mark("A"), :end(1))
  expect written(glued.outline.marks) == "(CAB)|"
  glued.move(mark("A"), none)
  expect written(glued.outline.marks) == "(C)|AB"
}

test "a subassembly shows until it's glued into something larger" {
  expect written(read_plan("(AB)(CD)E|", joins: ["AB", "CD"]).rows()) == "(A)(C)E|"
  expect written(read_plan("(AB)(CD)E|", joins: ["AB", "CD", "BC"]).rows()) == "AE|"
}

test "a subassembly doesn't carry off a fragment that's glued to a piece outside it" {
  var glued = read_plan("A(BC)|", joins: ["AB"])
  glued.move(:start(1), none)
  expect written(glued.outline.marks) == "AB|C"
}

test "a new subassembly takes a row's place, or goes last for a loose one" {
  var wrapped = read_plan("ABC|D", joins: ["AB"])
  wrapped.wrap(mark("A"), "Head")
  wrapped.wrap(mark("D"), "Knee")
  expect written(wrapped.outline.marks) == "(AB)C(D)|"
  expect wrapped.outline.name_of(2) == "Knee"
}

test "a piece keeps the subassemblies that it hides, unless it's put on the tray" {
  var glued = read_plan("(AB)(CD)E|F", joins: ["AB", "CD", "BC"])
  glued.move(mark("A"), :tray)
  glued.move(mark("F"), mark("A"))
  glued.wrap(mark("A"), "Whole")
  expect written(glued.outline.marks) == "EF((AB)(CD))|"
  glued.move(mark("A"), none)
  expect written(glued.outline.marks) == "EF()|ABCD"
}
