// An outline together with the glue that has been used so far.
//
// A piece is whatever can be picked up in one hand: a fragment, or several that are glued. It has
// one row, where its first fragment is, and hides the subassemblies that went into it. Gluing never
// edits the outline, so they show again when their join is dissolved.
import json { Json }
import ./fragment { Id }
import ./glue { Bond, Glue }
import ./outline { GroupId, Mark, Outline, is_moved, span_in }

part proofs/plan

pub data Plan { outline: Outline, glue: Glue = Glue {} }
pub Plan is Json

// No fragment is listed twice, and there's no glue on one that isn't listed.
pub spec fn Plan.is_valid(self) -> Bool {
  (every id: Id { @outline.times_listed(id) <= 1 }) and every bond: Bond {
    if @glue.has_bond(bond) {
      @outline.times_listed(bond.base) > 0 and @outline.times_listed(bond.added) > 0
    }
  }
}

pub fn Plan.without_glue(self) -> Plan { Plan { outline: @outline, glue: Glue { joins: [] } } }

pub fn Plan.piece(self, id: Id) -> List<Id> { @glue.stuck_to(id, @outline.fragments()) }

// A subassembly is used up once it has been glued into something larger.
fn Plan.is_used_up(self, group: GroupId) -> Bool {
  contents = @outline.contents(group)
  @glue.is_one_piece(contents) and @piece(contents[0]).size > contents.size
}

fn Plan.is_shown(self, mark: Mark) -> Bool {
  match mark {
    :fragment(id) => @piece(id).first() == id
    :start(group) | :end(group) => not @is_used_up(group)
    :tray => true
  }
}

// The piece whose row is this mark, if there is one.
pub fn Plan.piece_at(self, mark: Mark) -> List<Id> {
  claim every id in result { @outline.times_listed(id) > 0 }

  :fragment(id) = mark else return []
  piece = @piece(id)
  if piece.first() == id { piece } else { [] }
}

// The outline as it's seen, where a fragment's mark stands for its whole piece.
pub fn Plan.rows(self) -> List<Mark> { @outline.marks.filter(mark => @is_shown(mark)) }

spec fn Plan.row_has(self, row: Mark, id: Id) -> Bool {
  row is :fragment(first) and @piece(first).has(id)
}

pub proof fn each_fragment_has_one_row(plan: Plan, id: Id) {
  require every other: Id { plan.outline.times_listed(other) <= 1 }
  require plan.outline.times_listed(id) == 1
  claim plan.rows().count(row => plan.row_has(row, id)) == 1

  // The one row is that of the piece's first fragment.
  prove plan.piece(id).has(id)

  first = plan.piece(id)[0]
  prove plan.piece(id).has(first)
  prove every row in plan.rows() { plan.row_has(row, id) == (row == Mark.fragment(first)) } by {
    if row is :fragment(other) { members_agree(plan, other, id) }
  }

  prove plan.outline.times_listed(first) == 1
  prove plan.rows().count_of(Mark.fragment(first)) == 1
}

// This holds for any outline, and so after any move or undo.
pub proof fn glued_fragments_share_a_row(plan: Plan, row: Mark) {
  claim every join in plan.glue.joins {
    every bond in join.bonds {
      if plan.outline.times_listed(bond.base) > 0 and plan.outline.times_listed(bond.added) > 0 {
        plan.row_has(row, bond.base) == plan.row_has(row, bond.added)
      }
    }
  }
}

// The rows, with all that's in each piece lying together where its row is.
pub fn Plan.as_seen(self) -> List<Mark> {
  // Every move starts from this, so it mustn't lose anything, or reorder the rows.
  claim every mark in @outline.marks { result.has(mark) }
  claim result.filter(mark => @is_shown(mark)) == @rows()
  claim every id: Id {
    result.count(mark => mark == :fragment(id)) == @outline.times_listed(id)
  }

  rows = @rows()
  seen = rows.flat_map(row => @marks_in(row))
  prove every id: Id {
    seen.count(mark => mark == :fragment(id)) == @outline.times_listed(id)
  } by {
    listed_in_rows(self, rows, id)
    rows_follow_the_list(self, id)
  }

  prove every mark in @outline.marks { seen.has(mark) } by { some_row_has(self, mark) }
  proof rows_show_themselves(self, rows)

  seen
}

// A piece's row stands for its fragments, and for the subassemblies that it has used up.
pub fn Plan.marks_in(self, row: Mark) -> List<Mark> {
  claim every member: Id { result.has(:fragment(member)) == @row_has(row, member) }
  claim row is :fragment(_) or result == [row]

  :fragment(id) = row else return [row]
  piece = @piece(id)
  @outline.marks.filter(mark => @is_inside(mark, piece))
}

fn Plan.is_inside(self, mark: Mark, piece: [Id]) -> Bool {
  match mark {
    :fragment(id) => piece.has(id)
    :start(group) | :end(group) if piece.size > 1 => {
      contents = @outline.contents(group)
      0 < contents.size < piece.size and contents.all(id => piece.has(id))
    }
    else => false
  }
}

// Whether this is what was seen `earlier`, with a whole piece or a whole subassembly moved.
pub spec fn Plan.has_moved(self, row: Mark, before: Mark?, earlier: Plan) -> Bool {
  seen = earlier.as_seen()
  carried = match row {
    :fragment(_) => earlier.marks_in(row)
    :start(group) | :end(group) => span_in(seen, group)
    :tray => []
  }

  top = if before is some(target) { earlier.marks_in(target).first() } else { none }
  is_moved(@outline.marks, seen, carried, top)
}

// Moves a piece or a subassembly to just before another row, or else to the end of the tray.
pub fn Plan.move(edit self, row: Mark, before: Mark?) {
  claim @outline.has_same_fragments(old @outline) and identical(@glue, old @glue)
  claim @has_moved(row, before, old self)

  seen = @as_seen()
  carried: List<Mark> = match row {
    :fragment(_) => @marks_in(row)
    :start(group) | :end(group) => span_in(seen, group)
    :tray => []
  }

  // It lands above any subassemblies that the target hides, and not inside them.
  top = if before is some(target) { @marks_in(target).first() } else { none }

  // The outline is made to match what's seen, so that no hidden fragment is left behind.
  @outline.lay_out(seen)
  @outline.move(carried, top)
}

// Puts a row inside a new subassembly, which takes its place. For a loose piece, that goes at the
// bottom of the outline.
pub fn Plan.wrap(edit self, row: Mark, name: Str) {
  claim @outline.has_same_fragments(old @outline) and identical(@glue, old @glue)

  group = @outline.add_group(name)
  is_loose = row is :fragment(id) and @outline.loose_fragments().has(id)
  if not is_loose { @move(:start(group), row) }
  @move(row, :end(group))
}

// Whether none of these fragments is glued to one that isn't among them.
pub spec fn Plan.are_whole_pieces(self, ids: [Id]) -> Bool {
  every id in ids {
    every other in @piece(id) { ids.has(other) }
  }
}

// All that moves with these fragments. Each piece comes once, where it's first named.
pub fn Plan.carried_with(self, ids: [Id]) -> List<Mark> {
  claim every mark in result { @outline.marks.has(mark) }
  claim every member: Id {
    result.has(:fragment(member)) == any id in ids { @piece(id).has(member) }
  }

  spec are_single = every id in ids { @piece(id) == [id] and ids.count_of(id) == 1 }
  claim if are_single { result == ids.map(id => Mark.fragment(id)) }

  var carried = List<Mark>()
  for id in ids {
    proof if are_single { moves_alone(self, id) }
    if not carried.has(:fragment(id)) { carried.append(@marks_in(:fragment(id))) }
  }

  carried
}

// Whether this is what was seen `earlier`, with these fragments' pieces in a new subassembly. All
// the other subassemblies keep their names.
pub spec fn Plan.has_gathered(self, group: GroupId, name: Str, ids: [Id], earlier: Plan) -> Bool {
  was = if ids.is_empty() { earlier.outline.marks } else { earlier.as_seen() }
  @outline.has_gathered(group, earlier.carried_with(ids), was)
    and @outline.name_of(group) == name
    and every other in earlier.outline.groups() {
      @outline.name_of(other) == earlier.outline.name_of(other)
    }
}

// Adds a subassembly at the bottom of the outline, with these fragments' pieces in this order.
pub fn Plan.gather(edit self, name: Str, ids: [Id]) -> GroupId {
  claim @outline.has_same_fragments(old @outline) and identical(@glue, old @glue)
  claim @has_gathered(result, name, ids, old self)

  carried = @carried_with(ids)

  // As for any move, the outline is made to match what's seen. Otherwise a subassembly that's
  // emptied could be left with a fragment that's glued elsewhere, and be hidden in that piece.
  if not ids.is_empty() { @outline.lay_out(@as_seen()) }
  @outline.gather(name, carried)
}
