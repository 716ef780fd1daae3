import ./notation { read_notes, read_plan, spelled, written }

// Writes joins as their bonds, and traps with the trapped piece first.
fn summary(answer: Answer) -> Text {
  match answer {
    :already_works => "works"
    :proposal(order) => written(order.marks)
    :unlinked(sets) => "sets " + sets.map(set => spelled(set)).join(" ")
    :traps_conflict(traps) => "traps " + traps.map(trap => spelled(trap.fragments())).join(" ")
    :glue_in_the_way(joins) => "joins " + joins.map(join => bonds_of(join)).join(" ")
    :gave_up => "gave up"
  }
}

fn bonds_of(join: Join) -> Text {
  join.bonds.map(bond => spelled([bond.base, bond.added])).join(",")
}

fn answer_to(text: Str, contacts: Str, traps: Str = "", joins: [Str] = []) -> Text {
  var effort = Effort(none)
  summary(
    answer_for(read_plan(text, joins: joins), read_notes(contacts, traps: traps), edit effort)
  )
}

test "an order already works only if there's nothing more to place" {
  expect answer_to("|", "") == "works"
  expect answer_to("AB|CD", "AB CD") == "works"
  expect answer_to("AB|CD", "AB BD") == "ABD|C"
  expect answer_to("()|A", "") == "()A|"
}

test "the separate sets come first, and have the loose pieces that are linked to them" {
  expect answer_to("DA|BCE", "AC BD") == "sets AC BD"
  expect answer_to("ABCD|", "AB BC AC", traps: "ABC BAC CAB") == "sets ABC D"

  // The contact was removed after it was glued, so dissolving wouldn't help.
  expect answer_to("AB|", "", joins: ["AB"]) == "sets A B"
}

test "only the traps that conflict are quoted, whatever is glued" {
  expect answer_to("ABCD|", "AB BC CD", traps: "ABC DBC") == "AB(CD)|"
  expect answer_to("ABCD|", "AB BC CD", traps: "ABC DBC BCD", joins: ["BC"]) == "traps DBC BCD"

  // Nothing links C, so it can't go in at all.
  expect answer_to("AB|C", "AB", traps: "CAB") == "traps CAB"

  // The order has no warnings, but C and D can't be added to it.
  expect answer_to("AB|CD", "AB BC CD", traps: "DBC BCD") == "traps DBC BCD"
}

test "only the joins that are in the way are named" {
  expect answer_to("ABCDE|", "AB BC AC CD DE", traps: "CAB", joins: ["DE", "AB"]) == "joins AB"
  expect answer_to("ABCDE|", "AB BC CD DE AE", traps: "EAB ECD", joins: ["AB", "CD"])
    == "joins AB CD"

  // A piece that stays on the tray has its steps in the manual too.
  expect answer_to("AB|CDE", "AB CD", traps: "ECD", joins: ["CD"]) == "joins CD"

  // It was glued along a contact that has since been removed.
  expect answer_to("ABC|", "AC BC", joins: ["AB"]) == "joins AB"
}

test "a break that was glued afterward is named if it would go on holding" {
  joins: List<Str> = ["AB", "BC", "AC"]
  expect answer_to("ABCD|", "AB BC AC CD", traps: "DBC DAC", joins: joins) == "joins BC AC"
}

test "a join that's glued around a fragment in its place isn't in the way" {
  joins: List<Str> = ["BC", "AB AC"]
  expect answer_to("ABC|D", "AB BC AC CD", traps: "ABC", joins: joins) == "ABCD|"
}

test "two joins that are sound only together are both left alone" {
  // Either of A–B and B–C would shut a fragment out without the other. Only D–E is in the way.
  (contacts, traps) = ("AB BC AC CD DE DF EF", "ABC CAB FDE")
  outline = each("ABCDEF|", "DEFABC|")
  expect answer_to(outline, contacts, traps: traps, joins: ["AB", "BC", "DE"]) == "joins DE"

  // Their steps come either side of that one.
  joins: List<Str> = ["AB", "DE", "CD", "BC"]
  expect answer_to(outline, contacts, traps: traps, joins: joins) == "joins DE"
}

test "glue that lets an order work isn't in the way, though none would work without it" {
  (contacts, traps) = ("AB BC AC CD", "ABC BAC CAB")
  expect answer_to("ABC|D", contacts, traps: traps) == "traps ABC BAC CAB"
  expect answer_to("ABC|D", contacts, traps: traps, joins: ["AC BC"]) == "ABCD|"
}
