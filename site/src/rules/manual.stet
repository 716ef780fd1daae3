// Turns a plan into the steps of a workshop manual.
import ./fragment { Id, are_the_same }
import ./glue { Bond, Glue, Join }
import ./notes { Notes }
import ./plan { Plan }

// One step brings `added` to `base`. It has a `join` once that has been glued.
pub data Step { base: List<Id>, added: List<Id>, join: Join? = none }

pub fn Step.fragments(self) -> List<Id> { @base + @added }

pub fn Step.has(self, id: Id) -> Bool { @base.has(id) or @added.has(id) }

// The shared breaks that this step closes, or closed when it was glued.
pub fn Step.breaks(self, notes: Notes) -> List<Bond> {
  if @join is some(glued) { return glued.bonds }
  @base.flat_map(base => {
    @added.filter(added => notes.touches(base, added)).map(added => Bond { base, added })
  })
}

// A step can be glued once each of its sides is a single piece.
pub fn Step.is_ready(self, glue: Glue) -> Bool {
  @join is none and glue.is_one_piece(@base) and glue.is_one_piece(@added)
}

// Finds the steps that make this one's two sides, if they're still to be glued.
pub fn prerequisites(steps: [Step], step: Step) -> List<Size> {
  [step.base, step.added].filter_map(side => {
    steps.find_where(earlier => earlier.join is none and are_the_same(earlier.fragments(), side))
  })
}

// Each subassembly is glued from top to bottom, and then joins its parent. The joins of any glued
// pieces on the tray come last.
pub fn steps_of(plan: Plan) -> List<Step> {
  var steps = List<Step>()
  var built = List<Id>(), parents = List<List<Id>>(), is_loose = false
  for row in plan.rows() {
    match row {
      :start(_) => parents.push(replace(edit built, []))
      :end(_) => {
        finished = replace(edit built, parents.pop() else panic("brackets come in pairs"))
        attach(edit steps, edit built, finished)
      }
      :fragment(id) => {
        piece = plan.piece(id)
        steps.append(glued_steps(plan.glue.joins, piece))
        if not is_loose { attach(edit steps, edit built, piece) }
      }
      :tray => is_loose = true
    }
  }

  steps
}

fn attach(edit steps: List<Step>, edit built: List<Id>, added: [Id]) {
  if not built.is_empty() and not added.is_empty() { steps.push(Step { base: built, added }) }
  built.extend(added)
}

// Retraces the joins among these fragments, backward from the newest. They come out in the
// outline's order and not the order of gluing, so a step keeps its number when it's marked.
fn glued_steps(joins: [Join], fragments: [Id]) -> List<Step> {
  newest = joins.find_last_where(join => join.part_on(fragments) is not none) else return []
  join = joins[newest].part_on(fragments) else panic("it was just found")
  earlier = Glue { joins: joins[..newest] }
  numbers = earlier.piece_numbers()
  base = fragments.filter(id => join.bonds.any(bond => numbers[bond.base] == numbers[id]))
  added = fragments.filter(id => join.bonds.any(bond => numbers[bond.added] == numbers[id]))

  // There are others only if a join has been dissolved from under a later one.
  others = fragments.filter(id => not base.has(id) and not added.has(id))
  [others, base, added].flat_map(side => glued_steps(earlier.joins, side))
    + [Step { base, added, join }]
}
