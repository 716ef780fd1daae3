// What an order has to obey, boiled down for the search. As in the outline's rows, each piece goes
// by its first fragment.
import ./bits { Bits, earliest, has_all, members, only, set_of, union, without }
import ./fragment { Id, max_fragments }
import ./notes { Notes }
import ./outline { fragments_in }
import ./plan { Plan }

pub type Puzzle {
  // From top to bottom, and then along the tray.
  pub readonly pieces: List<Id>,
  pub readonly in_outline: Bits,
  contents: List<Bits>,
  neighbors: List<Bits>,
  // For each two pieces, those that have to be there by the time that they're joined.
  needs: List<Bits>,
}

pub fn Puzzle.new(current: Plan, notes: Notes) -> Puzzle {
  rows = current.rows()
  tray = rows.find(:tray) else panic("an outline has a tray")
  var puzzle = Puzzle {
    pieces: fragments_in(rows),
    in_outline: set_of(fragments_in(rows[..tray])),
    contents: List.filled(max_fragments, u32(0)),
    neighbors: List.filled(max_fragments, u32(0)),
    needs: List.filled(max_fragments * max_fragments, u32(0)),
  }

  var piece_of = List<Id>.filled(max_fragments, 0)
  for first in fragments_in(rows) {
    puzzle.contents[first] = set_of(current.piece(first))
    for id in members(puzzle.contents[first]) { piece_of[id] = first }
  }

  for contact in notes.contacts {
    (one, other) = (piece_of[contact.first], piece_of[contact.second])
    puzzle.neighbors[one] |= only(other)
    puzzle.neighbors[other] |= only(one)
  }

  for trap in notes.traps {
    puzzle.add_need(piece_of[trap.first], piece_of[trap.second], only(piece_of[trap.piece]))
  }

  puzzle
}

fn Puzzle.add_need(edit self, one: Id, other: Id, needed: Bits) {
  @needs[one * max_fragments + other] |= needed
  @needs[other * max_fragments + one] |= needed
}

// Keeping a subassembly is like a trap for each of its pieces. They all have to be there before any
// of them is joined to the rest of the outline, though loose pieces can come at any time.
pub fn Puzzle.keep_together(edit self, subassembly: Bits) {
  for inside in members(subassembly) {
    for outside in members(without(@in_outline, subassembly)) {
      @add_need(inside, outside, subassembly)
    }
  }
}

// These pieces, and all that would be shut out if they were joined alone. Those that are `settled`
// are known to need nothing more, which saves looking at them again.
pub fn Puzzle.with_needs(self, pieces: Bits, settled: Bits = 0) -> Bits {
  var all = pieces | settled, done = settled
  while all != done {
    next = earliest(without(all, done))
    done |= only(next)
    all |= @needs_between(next, done)
  }

  all
}

// The pieces that could be joined to this side, with only those that are `free` to draw on.
pub fn Puzzle.room_for(self, side: Bits, free: Bits) -> Bits {
  if side == 0 { return free }
  var usable = free, others = without(free, side)
  while others != 0 {
    other = earliest(others)
    others &= others - 1
    if not has_all(free, @needs_between(other, side)) { usable ^= only(other) }
  }

  @linked_to(side, usable)
}

pub fn Puzzle.touch(self, these: Bits, those: Bits) -> Bool {
  var left = these
  while left != 0 {
    if (@neighbors[earliest(left)] & those) != 0 { return true }
    left &= left - 1
  }

  false
}

fn Puzzle.needs_between(self, piece: Id, others: Bits) -> Bits {
  var needed: Bits = 0, left = others
  while left != 0 {
    needed |= @needs[piece * max_fragments + earliest(left)]
    left &= left - 1
  }

  needed
}

// All that contacts link to the earliest of these pieces, without going outside `room`.
fn Puzzle.linked_to(self, pieces: Bits, room: Bits) -> Bits {
  var all = only(earliest(pieces)), done: Bits = 0
  while all != done {
    next = earliest(without(all, done))
    done |= only(next)
    all |= @neighbors[next] & room
  }

  all
}

// The sets of pieces that contacts link, with nothing to link one set to another.
fn Puzzle.linked_sets(self) -> List<Bits> {
  var sets = List<Bits>(), left = set_of(@pieces)
  while left != 0 {
    linked = @linked_to(left, left)
    sets.push(linked)
    left = without(left, linked)
  }

  sets
}

fn Puzzle.fragments_of(self, pieces: Bits) -> List<Id> {
  members(pieces).flat_map(piece => members(@contents[piece])).sorted()
}

// The fragments of each linked set that has a piece in the outline.
pub fn Puzzle.sets_in_outline(self) -> List<List<Id>> {
  @linked_sets().filter(set => (set & @in_outline) != 0).map(set => @fragments_of(set)).sorted()
}

// All that's linked to the outline, or else the largest set, where a tie goes to the earliest
// letter.
pub fn Puzzle.to_place(self) -> Bits {
  sets = @linked_sets()
  if @in_outline != 0 { return union(sets.filter(set => (set & @in_outline) != 0)) }
  sets.min_by(set => (-@fragments_of(set).size, @fragments_of(set)[0])) else 0
}
