// A set of fragments as one number, with a bit for each letter, since a search tries millions.
import ./fragment { Id, max_fragments }

pub type Bits = u32

pub fn only(id: Id) -> Bits { u32(1) << id }

pub fn union(sets: [Bits]) -> Bits {
  var all: Bits = 0
  for set in sets { all |= set }
  all
}

pub fn set_of(ids: [Id]) -> Bits { union(ids.map(only)) }

pub fn has(set: Bits, id: Id) -> Bool { (set & only(id)) != 0 }

pub fn has_all(set: Bits, part: Bits) -> Bool { (set & part) == part }

pub fn without(set: Bits, part: Bits) -> Bits { set ^ (set & part) }

// The earliest letter of a set that isn't empty.
pub fn earliest(set: Bits) -> Id { set.trailing_zeros() }

pub fn members(set: Bits) -> List<Id> {
  var ids = List<Id>()
  for id in 0..max_fragments {
    if has(set, id) { ids.push(id) }
  }

  ids
}

expect members(without(set_of([25, 0, 3, 7]), set_of([7, 8]))) == [0, 3, 25]
