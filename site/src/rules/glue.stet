// The joins that have really been glued. They're kept apart from the outline, so nothing that
// rearranges it can make or break one.
import json { Json }
import ./fragment { Id, max_fragments }
import ./notes { Contact }

// A glued break, between a fragment that was already in place and one that was added to it.
pub data Bond { base: Id, added: Id }
pub Bond is Json

// The breaks that were glued in one step, or a dry break that was glued by itself.
pub data Join { bonds: List<Bond> } where bonds.size > 0
pub Join is Json

// The first break that it glues, which for a late join is the only one.
pub fn Join.contact(self) -> Contact {
  Bond { base, added } = @bonds[0]
  Contact { first: min(base, added), second: max(base, added) }
}

// The fragments that its glue is on: those that were in place, and then those that were added.
pub fn Join.sides(self) -> (List<Id>, List<Id>) {
  (@bonds.map(bond => bond.base), @bonds.map(bond => bond.added))
}

// Returns the part of this join that holds these fragments, if any of it does. A join falls into
// parts if those that held each of its sides together are dissolved.
pub fn Join.part_on(self, fragments: [Id]) -> Join? {
  claim every bond: Bond {
    (result is some(part) and part.bonds.has(bond))
      == (@bonds.has(bond) and fragments.has(bond.base))
  }

  join_of(@bonds.filter(bond => fragments.has(bond.base)))
}

fn join_of(take bonds: List<Bond>) -> Join? {
  if bonds.is_empty() { none } else { Join { bonds } }
}

// The oldest join comes first.
pub data Glue { joins: List<Join> = [] }
pub Glue is Json

pub fn Glue.bonds(self) -> List<Bond> { @joins.flat_map(join => join.bonds) }

// Whether each fragment could go in the box that's given for it, without breaking any glue.
pub spec fn Glue.can_pack(self, boxes: [Int]) -> Bool {
  boxes.size == max_fragments and every join in @joins {
    every bond in join.bonds { boxes[bond.base] == boxes[bond.added] }
  }
}

// Whether any two fragments that have the same number are in the same box.
spec fn keeps_together(boxes: [Int], numbers: [Int]) -> Bool {
  boxes.size == max_fragments and numbers.size == max_fragments and every one in 0..max_fragments {
    every other in 0..max_fragments {
      if numbers[one] == numbers[other] { boxes[one] == boxes[other] }
    }
  }
}

// Gives each fragment a number, which it shares with just those that it's glued to, directly or
// through others.
pub fn Glue.piece_numbers(self) -> List<Int> {
  claim result.size == max_fragments
  claim every join in @joins {
    every bond in join.bonds { result[bond.base] == result[bond.added] }
  }

  // Two fragments share a number only if there's no way to put them in different boxes.
  claim every boxes: List<Int> {
    if @can_pack(boxes) { keeps_together(boxes, result) }
  }

  claim if @joins.is_empty() {
    every id: Id { result[id] == id }
  }

  var numbers: List<Int> = List.filled_by(max_fragments, id => id)
  for join in @joins {
    for bond in join.bonds {
      (kept, dropped) = (numbers[bond.base], numbers[bond.added])
      if kept == dropped { continue }
      numbers = numbers.map(number => if number == dropped { kept } else { number })
    }
  }

  numbers
}

pub spec fn Glue.holds(self, one: Id, other: Id) -> Bool {
  @piece_numbers()[one] == @piece_numbers()[other]
}

// Returns those of `candidates` that are one piece with this fragment.
pub fn Glue.stuck_to(self, id: Id, candidates: [Id]) -> List<Id> {
  numbers = @piece_numbers()
  candidates.filter(other => numbers[other] == numbers[id])
}

pub fn Glue.is_one_piece(self, fragments: [Id]) -> Bool {
  claim result == (fragments.size > 0 and every id in fragments { @holds(fragments[0], id) })

  first = fragments.first() else return false
  @stuck_to(first, fragments).size == fragments.size
}

pub fn Glue.is_on(self, id: Id) -> Bool {
  @joins.any(join => join.bonds.any(bond => bond.base == id or bond.added == id))
}

pub fn Glue.has_bond(self, bond: Bond) -> Bool { @joins.any(join => join.bonds.has(bond)) }

// Whether there's glue on the break between these two, whichever was added to the other.
pub fn Glue.is_between(self, one: Id, other: Id) -> Bool {
  @has_bond(Bond { base: one, added: other }) or @has_bond(Bond { base: other, added: one })
}

// Glue is late if older joins already hold its two fragments together. It stops being late when
// enough of those have been dissolved.
pub spec fn is_glued_late(bond: Bond, joins: [Join]) -> Bool {
  any at in 0..joins.size {
    joins[at].bonds.has(bond) and Glue { joins: joins[..at] }.holds(bond.base, bond.added)
  }
}

// These bring nothing together, so they have no step in the manual. Each is a single break, since
// that's how it's listed and dissolved.
pub fn Glue.late_joins(self) -> List<Join> {
  claim every join in result { join.bonds.size == 1 }
  claim every bond: Bond {
    (any join in result { join.bonds[0] == bond }) == is_glued_late(bond, @joins)
  }

  var late = List<Bond>()
  for at, join in @joins {
    numbers = Glue { joins: copy @joins[..at] }.piece_numbers()
    late.extend(join.bonds.filter(bond => numbers[bond.base] == numbers[bond.added]))
  }

  late.map(bond => Join { bonds: [bond] })
}

// A part of a join counts too.
pub fn Glue.has_join(self, part: Join) -> Bool {
  @joins.any(join => part.bonds.all(bond => join.bonds.has(bond)))
}

// Takes the glue off a join, or off one part of it.
pub fn Glue.dissolve(edit self, dissolved: Join) {
  @joins =
    @joins.filter_map(join => join_of(join.bonds.filter(bond => not dissolved.bonds.has(bond))))
}

// Whether none of these fragments is in one piece with any other.
pub spec fn Glue.sets_apart(self, side: [Id]) -> Bool {
  every one: Id {
    every other: Id {
      if @holds(one, other) { side.has(one) == side.has(other) }
    }
  }
}

// Whether all the glue between these fragments and the rest belongs to this join.
pub spec fn Glue.is_only_link(self, join: Join, side: [Id]) -> Bool {
  every bond: Bond {
    if @has_bond(bond) and side.has(bond.base) != side.has(bond.added) { join.bonds.has(bond) }
  }
}

// Fragments stay apart if they're on opposite sides of a divide that no glue crosses.
pub proof fn apart_unless_glued(glue: Glue, side: [Id]) {
  require every bond: Bond {
    if glue.has_bond(bond) { side.has(bond.base) == side.has(bond.added) }
  }

  claim glue.sets_apart(side)

  prove glue.can_pack(List.filled_by(max_fragments, id => Int(side.has(id))))
}

// A join between two whole pieces makes them one, and brings nothing else together.
pub proof fn join_merges(before: Glue, after: Glue, join: Join, base: Id, added: Id) {
  require after.joins == before.joins + [join]
  require every bond in join.bonds {
    before.holds(bond.base, base) and before.holds(bond.added, added)
  }

  claim every one: Id {
    every other: Id {
      after.holds(one, other)
        == (before.holds(one, other)
          or before.holds(one, base) and before.holds(other, added)
          or before.holds(one, added) and before.holds(other, base))
    }
  }

  numbers = before.piece_numbers()
  merged = numbers.map(number => if number == numbers[added] { numbers[base] } else { number })
  prove after.can_pack(merged)
  prove keeps_together(merged, after.piece_numbers())
  prove before.can_pack(after.piece_numbers())
  prove keeps_together(after.piece_numbers(), numbers)
  prove after.holds(join.bonds[0].base, join.bonds[0].added)
  prove after.holds(base, added)
}
