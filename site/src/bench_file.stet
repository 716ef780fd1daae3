// Reads a bench from a file or from the browser's storage, where anything may have been written.
import json
import ./drawing/sketch { center_of, silhouette }
import ./rules/bench { Bench }
import ./rules/fragment { Id }
import ./rules/glue { Glue }

// Decoding already checks that the outline is well nested, and has each fragment once.
pub fn read_bench(text: Str) -> Bench? {
  claim if result is some(work) { work.plan.is_valid() }

  work = try json.try_decode<Bench>(text)
  knows_all = mentioned(work).all(id => work.fragments.has(id))
  if knows_all and could_have_been_glued(work.plan.glue) and can_be_drawn(work) {
    work
  } else {
    none
  }
}

fn mentioned(work: Bench) -> List<Id> {
  work.notes.contacts.flat_map(contact => [contact.first, contact.second])
    + work.notes.traps.flat_map(trap => trap.fragments())
    + work.plan.glue.bonds().flat_map(bond => [bond.base, bond.added])
}

// Each join brought separate pieces together, or else glued one break that was dry.
fn could_have_been_glued(used: Glue) -> Bool {
  for at, join in used.joins {
    older = Glue { joins: copy used.joins[..at] }
    if join.bonds is [bond]
        and bond.base != bond.added
        and not older.is_between(bond.base, bond.added) {
      continue
    }

    numbers = older.piece_numbers()
    if join.bonds.any(one => join.bonds.any(other => numbers[one.base] == numbers[other.added])) {
      return false
    }
  }

  true
}

fn can_be_drawn(work: Bench) -> Bool {
  spots = work.fragments.values().map(known => known.spot)
  Set.of(spots).size == spots.size and spots.all(spot => center_of(spot).is_inside(silhouette))
}
