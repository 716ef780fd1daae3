// Finds out whether some pieces can be glued together with no warning.
//
// It works backward from the last step, which brings two sides together. Each side has to hang
// together, shut nothing out, and be divisible in the same way. There are far too many ways to try
// them all, so each dead end is traced to a knot, which is a few pieces that are hard to join. A
// branch is dropped as soon as it leaves too little room around a knot for that to be joined.
import ./bits { Bits, earliest, has, has_all, members, only, without }
import ./fragment { max_fragments }
import ./puzzle { Puzzle }

pub data GaveUp {}

// This is shared by all the searches for one answer. It counts work and not time, so a bench gets
// the same answer on any computer. One unit is one question to `might_join`, and a browser gets
// through about a million a second. A change to any price changes which large benches it gives up
// on.
pub type Effort { spent: Int = 0, limit: Int? }

pub fn Effort.new(limit: Int?) -> Effort { Effort { limit } }

pub fn Effort.spend(edit self, amount: Int) {
  @spent += amount
  if @limit is some(most) and @spent > most { fail GaveUp {} }
}

pub type Search {
  pub readonly puzzle: Puzzle,
  known: Map<Int, Bool> = Map(),
  knots: List<Bits> = [],
}

pub fn Search.new(take puzzle: Puzzle) -> Search { Search { puzzle } }

pub data Division { base: Bits = 0, added: Bits = 0 }

pub fn Search.can_build(edit self, pieces: Bits, edit effort: Effort) -> Bool {
  pieces == 0 or @might_join(pieces, pieces, edit effort)
}

// Finds a last step for these pieces, whose two sides can be built and include those in `chosen`.
pub fn Search.last_step(
  edit self,
  pieces: Bits,
  chosen: Division,
  edit effort: Effort,
) -> Division? {
  @divide(pieces, pieces, Division {}, chosen, edit effort)
}

// Returns false only if these pieces can't be joined, even with the help of any others in `room`.
// It can be too hopeful, since it lets both sides of a step use the same helper. So it's exact when
// there are no helpers.
fn Search.might_join(edit self, pieces: Bits, room: Bits, edit effort: Effort) -> Bool {
  effort.spend(1)
  asked = Int(pieces) * (1 << max_fragments) + Int(room)
  if @known.get(asked) is some(answer) { return answer }

  // Looking at a knot can lead back to this same question, which then rules nothing out.
  @known[asked] = true
  (whole, near) = (@puzzle.with_needs(pieces), @puzzle.room_for(pieces, room))
  answer = if not has_all(near, whole) {
    false
  } else if whole != pieces or near != room {
    @might_join(whole, near, edit effort)
  } else {
    whole.count_ones() == 1 or @might_divide(whole, room, edit effort)
  }

  @known[asked] = answer
  answer
}

fn Search.might_divide(edit self, whole: Bits, room: Bits, edit effort: Effort) -> Bool {
  chosen = Division { base: only(earliest(whole)) }
  if @divide(whole, room, Division {}, chosen, edit effort) is not none { return true }

  // This is a knot, unless there's a smaller one inside it.
  if not @knots.has(whole)
      and not @has_stuck_knot(whole, room, edit effort)
      and members(whole).all(id => @might_join(without(whole, only(id)), room, edit effort)) {
    @knots.push(whole)
  }

  false
}

fn Search.has_stuck_knot(edit self, pieces: Bits, room: Bits, edit effort: Effort) -> Bool {
  // Passing over a knot is one test of bits, so it takes many to cost as much as a question.
  effort.spend(@knots.size / 16)
  inside = @knots.filter(knot => has_all(pieces, knot))
  inside.any(knot => not @might_join(knot, room, edit effort))
}

// Gives each piece of `whole` a side, starting from those that are `settled` or newly `chosen`.
// Each tries the base first, from the top row down, so no piece is on the added side needlessly.
fn Search.divide(
  edit self,
  whole: Bits,
  room: Bits,
  settled: Division,
  chosen: Division,
  edit effort: Effort,
) -> Division? {
  // Unlike most questions, this is never looked up. It finds the needs and the room of both sides.
  effort.spend(4)
  base = @puzzle.with_needs(chosen.base, settled: settled.base)
  added = @puzzle.with_needs(chosen.added, settled: settled.added)
  if (base & added) != 0 or base == whole or added == whole { return none }

  base_room = @puzzle.room_for(base, without(room, added))
  added_room = @puzzle.room_for(added, without(room, base))
  if not has_all(base_room, base) or not has_all(added_room, added) { return none }
  if not @puzzle.touch(base_room, added_room) { return none }

  // A piece that one side can't reach belongs to the other.
  sides = Division { base, added }
  forced = Division { base: without(whole, added_room), added: without(whole, base_room) }
  if forced != sides { return @divide(whole, room, sides, forced, edit effort) }

  if @has_stuck_knot(whole, room, edit effort)
      or @has_stuck_knot(base, base_room, edit effort)
      or @has_stuck_knot(added, added_room, edit effort) {
    return none
  }

  next = @puzzle.pieces.first_where(id => has(without(whole, base | added), id)) else {
    if not @might_join(added, added_room, edit effort) { return none }
    return if @might_join(base, base_room, edit effort) { sides } else { none }
  }

  found = @divide(whole, room, sides, Division { base: only(next) }, edit effort)
  if found is not none { return found }
  @divide(whole, room, sides, Division { added: only(next) }, edit effort)
}
