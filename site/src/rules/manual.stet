// Turns a plan into the steps of a workshop manual.
import ./fragment { Id, are_the_same }
import ./glue { Bond, Glue, Join, is_glued_late }
import ./notes { Notes }
import ./outline { Mark, opening }
import ./plan { Plan }

part proofs/manual

// One step brings `added` to `base`. It has a `join` once that has been glued.
pub data Step { base: List<Id>, added: List<Id>, join: Join? = none }

pub fn Step.fragments(self) -> List<Id> { @base + @added }

pub fn Step.has(self, id: Id) -> Bool { @base.has(id) or @added.has(id) }

// Whether one of these steps brings the same two sides together, either way round.
pub fn Step.is_among(self, steps: [Step]) -> Bool {
  claim result == any other in steps {
    is_permutation(other.base, @base) and is_permutation(other.added, @added)
      or is_permutation(other.base, @added) and is_permutation(other.added, @base)
  }

  steps.any(other => {
    are_the_same(other.base, @base) and are_the_same(other.added, @added)
      or are_the_same(other.base, @added) and are_the_same(other.added, @base)
  })
}

// Whether any of this join's breaks lies between the step's two sides.
pub fn Step.closes(self, join: Join) -> Bool {
  claim result == any base in @base {
    any added in @added {
      join.bonds.has(Bond { base, added }) or join.bonds.has(Bond { base: added, added: base })
    }
  }

  join.bonds.any(bond => {
    @base.has(bond.base) and @added.has(bond.added)
      or @base.has(bond.added) and @added.has(bond.base)
  })
}

pub spec fn Step.makes(self, piece: [Id]) -> Bool {
  every id: Id { @has(id) == piece.has(id) }
}

// The shared breaks that this step closes, or closed when it was glued.
pub fn Step.breaks(self, notes: Notes) -> List<Bond> {
  claim if @join is none {
    every bond: Bond {
      result.has(bond)
        == (@base.has(bond.base)
          and @added.has(bond.added)
          and notes.touches(bond.base, bond.added))
    }
  }

  if @join is some(glued) { return glued.bonds }
  @base.flat_map(base => {
    @added.filter(added => notes.touches(base, added)).map(added => Bond { base, added })
  })
}

// A step can be glued once each of its sides is a single piece.
pub fn Step.is_ready(self, glue: Glue) -> Bool {
  @join is none and glue.is_one_piece(@base) and glue.is_one_piece(@added)
}

// Finds the steps that make this one's two sides, if they're still to be glued.
pub fn prerequisites(steps: [Step], step: Step) -> List<Size> {
  [step.base, step.added].filter_map(side => {
    steps.find_where(earlier => earlier.join is none and are_the_same(earlier.fragments(), side))
  })
}

pub spec data Sides { base: List<Id>, added: List<Id> }

// The fragments of the rows that lie between two places in the outline, from top to bottom.
pub spec fn lying_between(plan: Plan, from: Int, to: Int) -> [Id] {
  require 0 <= from <= to <= plan.outline.marks.size
  claim every id in result { plan.outline.times_listed(id) > 0 }

  plan.outline.marks[from..to].flat_map(mark => plan.piece_at(mark))
}

// Where the piece or the subassembly begins that ends with the mark at `at`.
pub spec fn top(marks: [Mark], at: Int) -> Int {
  require 0 <= at < marks.size

  if marks[at] is :end(_) { max(opening(marks, at) - 1, 0) } else { at }
}

// Each piece or finished subassembly is added to all that's above it in the same parent.
pub spec fn sides_at(plan: Plan, at: Int) -> Sides {
  marks = plan.outline.marks
  if at < 0 or at >= marks.size { return Sides { base: [], added: [] } }
  Sides {
    base: lying_between(plan, opening(marks, top(marks, at)), top(marks, at)),
    added: lying_between(plan, top(marks, at), at + 1),
  }
}

pub spec fn Sides.need_glue(self) -> Bool { @base.size > 0 and @added.size > 0 }

// The steps that the outline calls for, down to this place.
pub spec fn called_for(plan: Plan, to: Int) -> [Sides] {
  claim every sides in result {
    every id in sides.base + sides.added { plan.outline.times_listed(id) > 0 }
  }

  if to <= 0 { return [] }
  last = sides_at(plan, to - 1)
  called_for(plan, to - 1) + if last.need_glue() { [last] } else { [] }
}

pub spec fn still_to_glue(steps: [Step]) -> [Sides] {
  steps.filter(step => step.join is none).map(step => Sides { base: step.base, added: step.added })
}

// A piece that's already glued keeps the step that made it, so its lockouts are reported too.
pub spec fn is_accounted_for(piece: [Id], glue: Glue, steps: [Step]) -> Bool {
  if is_glued_piece(glue, piece) {
    any step in steps { step.makes(piece) }
  }
}

// Whether each glued break among these fragments is on a step, unless it was glued late.
pub spec fn shows_glue(steps: [Step], joins: [Join], fragments: [Id]) -> Bool {
  every bond: Bond {
    if Glue { joins }.has_bond(bond) and fragments.has(bond.base) {
      is_glued_late(bond, joins)
        or any step in steps { step.join is some(part) and part.bonds.has(bond) }
    }
  }
}

// Each subassembly is glued from top to bottom, and then joins its parent. The joins of any glued
// pieces on the tray come last.
pub fn steps_of(plan: Plan) -> List<Step> {
  claim never panics except ["deep recursion"]
  claim terminates
  claim still_to_glue(result) == called_for(plan, plan.outline.tray())
  claim every step in result {
    step.join is not none
      or every id in step.base + step.added { plan.outline.times_listed(id) > 0 }
  }

  claim every step in result {
    if step.join is some(join) { plan.glue.has_join(join) }
  }

  claim every mark in plan.outline.marks {
    is_accounted_for(plan.piece_at(mark), plan.glue, result)
  }

  claim every mark in plan.outline.marks {
    shows_glue(result, plan.glue.joins, plan.piece_at(mark))
  }

  (marks, tray) = (plan.outline.marks, plan.outline.tray())
  var steps = List<Step>()
  var built = List<Id>(), parents = List<List<Id>>()
  for at, mark in marks {
    invariant still_to_glue(steps) == called_for(plan, min(at, tray))
    invariant every step in steps {
      if step.join is some(join) { plan.glue.has_join(join) }
    }

    invariant every done in marks[..at] { is_accounted_for(plan.piece_at(done), plan.glue, steps) }
    invariant every done in marks[..at] { shows_glue(steps, plan.glue.joins, plan.piece_at(done)) }
    invariant if at <= tray { built == lying_between(plan, opening(marks, at), at) }
    invariant if at <= tray { parents == set_aside(plan, at) }

    piece = plan.piece_at(mark)
    steps.append(glued_steps(plan.glue.joins, piece))
    prove still_to_glue(steps) == called_for(plan, min(at, tray))
    if at >= tray { continue }
    prove mark is :end(_) or sides_at(plan, at) == Sides { base: built, added: piece }
    match mark {
      :start(_) => parents.push(replace(edit built, []))
      :end(_) => {
        finished = replace(edit built, parents.pop() else panic("brackets come in pairs"))
        prove sides_at(plan, at) == Sides { base: built, added: finished }
        attach(edit steps, edit built, finished)
      }
      :fragment(_) | :tray => attach(edit steps, edit built, piece)
    }
  }

  prove every step in steps {
    step.join is not none or still_to_glue(steps).has(Sides { base: step.base, added: step.added })
  }

  steps
}

fn attach(edit steps: List<Step>, edit built: List<Id>, added: [Id]) {
  spec sides = Sides { base: old built, added }
  claim still_to_glue(steps)
    == still_to_glue(old steps) + if sides.need_glue() { [sides] } else { [] }
  claim (old steps).is_prefix_of(steps)
  claim built == old built + added

  if not built.is_empty() and not added.is_empty() { steps.push(Step { base: built, added }) }
  built.extend(added)
}

// Retraces the joins among these fragments, backward from the newest. They come out in the
// outline's order and not the order of gluing, so a step keeps its number when it's marked.
fn glued_steps(joins: [Join], fragments: [Id]) -> List<Step> {
  claim every step in result { step.join is some(part) and Glue { joins }.has_join(part) }
  claim shows_glue(result, joins, fragments)
  claim if is_glued_piece(Glue { joins }, fragments) {
    result.last() is some(step) and step.makes(fragments)
  }

  newest = joins.find_last_where(join => join.part_on(fragments) is not none) else {
    proof none_glued(joins, fragments)
    return []
  }

  join = joins[newest].part_on(fragments) else panic("it was just found")
  earlier = Glue { joins: joins[..newest] }
  numbers = earlier.piece_numbers()

  // A dry break's glue has no step while older joins hold its fragments together.
  if join.bonds.all(bond => numbers[bond.base] == numbers[bond.added]) {
    proof if is_glued_piece(Glue { joins }, fragments) {
      whole_without_late_join(joins, fragments, newest, join)
    }

    return glued_steps(earlier.joins, fragments)
  }

  base = fragments.filter(id => join.bonds.any(bond => numbers[bond.base] == numbers[id]))
  added = fragments.filter(id => join.bonds.any(bond => numbers[bond.added] == numbers[id]))

  proof if is_glued_piece(Glue { joins }, fragments) {
    newest_join_makes(joins, fragments, newest, join, base, added)
  }

  // There are others only if a join has been dissolved from under a later one.
  others = fragments.filter(id => not base.has(id) and not added.has(id))
  [others, base, added].flat_map(side => glued_steps(earlier.joins, side))
    + [Step { base, added, join }]
}

// Whether these are all of the fragments in a piece that has several.
pub spec fn is_glued_piece(glue: Glue, fragments: [Id]) -> Bool {
  fragments.size > 0
    and (any id in fragments { id != fragments[0] })
    and every id: Id { fragments.has(id) == glue.holds(fragments[0], id) }
}
