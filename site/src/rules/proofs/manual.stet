part of manual

// What has been built so far in each subassembly that surrounds the one that's open at `at`.
spec fn set_aside(plan: Plan, at: Int) -> [List<Id>] {
  require 0 <= at <= plan.outline.marks.size
  decreases at

  start = opening(plan.outline.marks, at) - 1
  if start < 0 { return [] }
  set_aside(plan, start) + [lying_between(plan, opening(plan.outline.marks, start), start)]
}

proof fn none_glued(joins: [Join], fragments: [Id]) {
  require every join in joins { join.part_on(fragments) is none }
  claim not is_glued_piece(Glue { joins }, fragments)

  if is_glued_piece(Glue { joins }, fragments) {
    glue.apart_unless_glued(Glue { joins }, [fragments[0]])
  }
}

proof fn whole_without_late_join(joins: [Join], fragments: [Id], newest: Size, part: Join) {
  require is_glued_piece(Glue { joins }, fragments)
  require newest < joins.size and joins[newest].part_on(fragments) == part
  require every at in newest + 1..joins.size { joins[at].part_on(fragments) is none }

  spec earlier = Glue { joins: joins[..newest] }

  require every bond in part.bonds { earlier.holds(bond.base, bond.added) }

  claim is_glued_piece(earlier, fragments)

  side = fragments.filter(id => earlier.holds(fragments[0], id))
  prove every join in joins {
    every bond in join.bonds { fragments.has(bond.base) == fragments.has(bond.added) }
  }

  prove every at in 0..joins.size {
    every bond in joins[at].bonds { side.has(bond.base) == side.has(bond.added) }
  }

  glue.apart_unless_glued(Glue { joins }, side)
  glue.apart_unless_glued(earlier, fragments)
}

proof fn newest_join_makes(
  joins: [Join],
  fragments: [Id],
  newest: Size,
  part: Join,
  base: [Id],
  added: [Id],
) {
  require is_glued_piece(Glue { joins }, fragments)
  require newest < joins.size and joins[newest].part_on(fragments) == part
  require every at in newest + 1..joins.size { joins[at].part_on(fragments) is none }

  spec earlier = Glue { joins: joins[..newest] }

  require every id: Id {
    base.has(id) == (fragments.has(id) and part.bonds.any(bond => earlier.holds(bond.base, id)))
      and added.has(id)
        == (fragments.has(id) and part.bonds.any(bond => earlier.holds(bond.added, id)))
  }

  claim every id in fragments { base.has(id) or added.has(id) }

  side = fragments.filter(id => base.has(id) or added.has(id))
  prove every join in joins {
    every bond in join.bonds { fragments.has(bond.base) == fragments.has(bond.added) }
  }

  prove every at in 0..newest {
    every bond in joins[at].bonds { earlier.holds(bond.base, bond.added) }
  }

  prove every at in 0..joins.size {
    every bond in joins[at].bonds { side.has(bond.base) == side.has(bond.added) }
  }

  glue.apart_unless_glued(Glue { joins }, side)
  prove side.has(part.bonds[0].base)
}
