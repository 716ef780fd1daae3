// A slow, plain search, written from README.md. It shares nothing with the real one.
import ./bench { Bench }
import ./fragment { Id }
import ./glue { Bond }
import ./manual { Step, steps_of }
import ./model { reached }
import ./notes { Notes }
import ./outline { fragments_in }
import ./plan { Plan }
import ./warnings { check_steps }

pub fn in_outline(current: Plan) -> List<Id> {
  current.outline.fragments().filter(id => not current.outline.loose_fragments().has(id))
}

pub fn linked_to(from: [Id], current: Plan, notes: Notes) -> List<Id> {
  links = notes.contacts.map(contact => Bond { base: contact.first, added: contact.second })
  reached(from, links + current.glue.joins.flat_map(join => join.bonds)).sorted()
}

pub fn to_be_placed(current: Plan, notes: Notes) -> List<Id> {
  if not in_outline(current).is_empty() { return linked_to(in_outline(current), current, notes) }
  var largest = List<Id>()
  for id in current.outline.fragments().sorted() {
    linked = linked_to([id], current, notes)
    if linked.size > largest.size { largest = linked }
  }

  largest
}

// `kept` has the fragments of each subassembly that the order has to keep.
pub fn has_working_order(current: Plan, notes: Notes, kept: [List<Id>] = []) -> Bool {
  glued = steps_of(current).filter(step => step.join is not none)
  placed = to_be_placed(current, notes)
  pieces = fragments_in(current.rows()).filter(id => placed.has(id)).map(id => current.piece(id))
  check_steps(glued, notes, current.glue).is_empty()
    and can_be_built(pieces, notes, kept: kept, loose: current.outline.loose_fragments())
}

pub fn loses_last_order(work: Bench, step: Step) -> Bool {
  var glued = copy work
  glued.mark_glued(step)
  has_working_order(work.plan, work.notes) and not has_working_order(glued.plan, glued.notes)
}

pub fn has_glue_in_the_way(current: Plan, notes: Notes) -> Bool {
  has_working_order(Plan { outline: current.outline }, notes)
    and not has_working_order(current, notes)
}

// Builds up every set of these pieces that can be glued, from each two smaller ones that can. A set
// is a number, with a bit for each place in `pieces`.
pub fn can_be_built(
  pieces: [List<Id>],
  notes: Notes,
  kept: [List<Id>] = [],
  loose: [Id] = [],
) -> Bool {
  var contents: List<List<Id>> = [[]], is_built: List<Bool> = [false]
  for piece in pieces { contents += contents.map(ids => ids + piece) }
  for set in 1..contents.size {
    ids = contents[set]
    is_allowed = not shuts_out(ids, notes)
      and kept.all(group => can_nest(ids.filter(id => not loose.has(id)), group))
    var can_be_made = set.count_ones() == 1, base = (set - 1) & set
    while base > 0 and is_allowed and not can_be_made {
      can_be_made = is_built[base]
        and is_built[set - base]
        and contents[base].any(one => contents[set - base].any(other => notes.touches(one, other)))
      base = (base - 1) & set
    }

    is_built.push(is_allowed and can_be_made)
  }

  pieces.is_empty() or is_built[contents.size - 1]
}

fn shuts_out(ids: [Id], notes: Notes) -> Bool {
  notes.traps.any(trap => ids.has(trap.first) and ids.has(trap.second) and not ids.has(trap.piece))
}

fn can_nest(ids: [Id], group: [Id]) -> Bool {
  shared = ids.count(id => group.has(id))
  shared == 0 or shared == ids.size or shared == group.size
}
