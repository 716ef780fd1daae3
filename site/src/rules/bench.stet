// All that's known about one specimen, and every way in which it can change.
import json { Json }
import ./fragment { Fragment, Id, max_fragments }
import ./glue { Bond, Join }
import ./manual { Step, steps_of }
import ./notes { Contact, Notes, Trap }
import ./outline { GroupId, Mark, Outline }
import ./plan { Plan }
import ./warnings { has_shared_break }

pub type Bench {
  pub title: Text,
  pub readonly notes: Notes,
  pub readonly fragments: Map<Id, Fragment>,
  pub readonly plan: Plan,
}
  // Every fragment is in the outline or on the tray exactly once, and nothing else is.
  claim every id in 0..max_fragments { @plan.outline.times_listed(id) == Int(@fragments.has(id)) }
  // Each part is changed only by its own methods. This covers any method that's added later.
  claim every method except [mark_glued, glue_dry_break, dissolve] {
    identical(@plan.glue, old @plan.glue)
  }
  claim every method except [add_contact, remove_contact, add_trap, remove_trap, remove_fragment] {
    identical(@notes, old @notes)
  }
  // Only these can lose a note, and the page has to ask before each of them.
  claim every method except [remove_contact, remove_trap, remove_fragment] {
    (every contact in old @notes.contacts { @notes.contacts.has(contact) })
      and every trap in old @notes.traps { @notes.traps.has(trap) }
  }
  claim every method except [set_fragment, remove_fragment] {
    identical(@fragments, old @fragments)
  }
  claim every method except [rearrange, restore_order, set_fragment, remove_fragment] {
    identical(@plan.outline, old @plan.outline)
  }
  // No change leaves glue or a note on a fragment that has gone, which would make the saved bench
  // unreadable.
  claim every method {
    if old @plan.is_valid() { @plan.is_valid() }
  }
  claim every method {
    if old are_all_known(@notes, @fragments) { are_all_known(@notes, @fragments) }
  }

pub Bench is Json

pub type Rearrangement =
  | move(row: Mark, before: Mark?)
  | wrap(row: Mark, name: Text)
  | gather(name: Text, ids: List<Id>)
  | rename(group: GroupId, name: Text)
  | ungroup(GroupId)
  | adopt(Outline)

// An earlier order can't come back, since it has no place for this step, which is now glued.
pub data GluedSince { step: Size }

pub fn Bench.new(title: Str) -> Bench {
  claim result.plan.is_valid()

  Bench { title, notes: Notes {}, fragments: Map(), plan: Plan { outline: Outline() } }
}

pub fn Bench.ids(self) -> List<Id> { @fragments.keys().sorted() }

spec fn are_all_known(notes: Notes, fragments: Map<Id, Fragment>) -> Bool {
  notes.contacts.all(contact => fragments.has(contact.first) and fragments.has(contact.second))
    and notes.traps.all(trap => is_known(trap, fragments))
}

fn is_known(trap: Trap, fragments: Map<Id, Fragment>) -> Bool {
  fragments.has(trap.piece) and fragments.has(trap.first) and fragments.has(trap.second)
}

proof fn lists_only_fragments(work: Bench) {
  claim every mark in work.plan.outline.marks {
    if mark is :fragment(id) { work.fragments.has(id) }
  } by {
    if mark is :fragment(id) { prove work.plan.outline.times_listed(id) > 0 }
  }
}

pub fn Bench.free_id(self) -> Id? {
  for id in 0..max_fragments {
    if not @fragments.has(id) { return id }
  }

  none
}

// A fragment that's new goes on the tray.
pub fn Bench.set_fragment(edit self, id: Id, fragment: Fragment) {
  claim @fragments.get(id) == fragment and identical(@plan.glue, old @plan.glue)
  claim every other: Id {
    other == id or @fragments.get(other) == (old @fragments).get(other)
  }

  claim (old @plan.outline.marks).is_prefix_of(@plan.outline.marks)
  claim if old @fragments.has(id) { @plan.outline.marks == old @plan.outline.marks }

  proof lists_only_fragments(self)
  @fragments[id] = fragment
  prove every mark in @plan.outline.marks { outline.is_kept(mark, @fragments.keys()) }
  @plan.outline.set_fragments(@fragments.keys())
}

// A fragment that's glued stays.
pub fn Bench.remove_fragment(edit self, id: Id) {
  claim @fragments.has(id) == (old @fragments.has(id) and @plan.glue.is_on(id))
  claim identical(@plan.glue, old @plan.glue)
  claim every other: Id {
    other == id or @fragments.get(other) == (old @fragments).get(other)
  }

  claim if @plan.glue.is_on(id) {
    identical(self, old self)
  } else {
    @notes.lack_only(old @notes, id)
      and @plan.outline.marks == (old @plan.outline.marks).filter(mark => mark != :fragment(id))
  }

  if @plan.glue.is_on(id) { return }
  proof lists_only_fragments(self)
  @fragments.retain((other, _) => other != id)
  @notes.forget(id)
  prove every mark in @plan.outline.marks {
    outline.is_kept(mark, @fragments.keys()) == (mark != :fragment(id))
  }

  @plan.outline.set_fragments(@fragments.keys())
}

// Does nothing if either fragment has gone.
pub fn Bench.add_contact(edit self, one: Id, other: Id) {
  claim @notes.traps == old @notes.traps
  claim every contact: Contact {
    @notes.contacts.has(contact)
      == ((old @notes.contacts).has(contact)
        or contact.across_from(one) == other and @fragments.has(one) and @fragments.has(other))
  }

  if @fragments.has(one) and @fragments.has(other) { @notes.set_touching(one, other, true) }
}

pub fn Bench.remove_contact(edit self, one: Id, other: Id) {
  claim @notes.traps == old @notes.traps
  claim every contact: Contact {
    @notes.contacts.has(contact)
      == ((old @notes.contacts).has(contact) and contact.across_from(one) != other)
  }

  @notes.set_touching(one, other, false)
}

// Does nothing if the trap is already noted, or if one of its fragments has gone.
pub fn Bench.add_trap(edit self, trap: Trap) {
  spec is_new = every noted in old @notes.traps {
    (noted.piece, noted.first, noted.second) != (trap.piece, trap.first, trap.second)
  }

  claim @notes.contacts == old @notes.contacts
  claim @notes.traps
    == old @notes.traps + if is_new and is_known(trap, @fragments) { [trap] } else { [] }

  if is_known(trap, @fragments) { @notes.add_trap(trap) }
}

pub fn Bench.remove_trap(edit self, trap: Trap) {
  claim @notes.contacts == old @notes.contacts
  claim every other: Trap {
    @notes.traps.has(other) == (other != trap and (old @notes.traps).has(other))
  }

  @notes.remove_trap(trap)
}

pub fn Bench.rearrange(edit self, change: Rearrangement) {
  claim identical(@plan.glue, old @plan.glue)
  claim identical(@notes, old @notes) and identical(@fragments, old @fragments)
  spec earlier = old @plan.outline
  claim match change {
    :move(row, before) => @plan.has_moved(row, before, old @plan)
    :wrap(_, _) => true  // Where a wrapped row ends up is only tested.
    :gather(name, ids) => any group: GroupId { @plan.has_gathered(group, name, ids, old @plan) }
    :rename(group, name) =>
      @plan.outline.marks == earlier.marks and @plan.outline.name_of(group) == name
    :ungroup(group) => @plan.outline.marks
      == earlier.marks.filter(mark => mark != :start(group) and mark != :end(group))
    :adopt(order) =>
      identical(@plan.outline, if order.has_same_fragments(earlier) { order } else { earlier })
  }

  match change {
    :move(row, before) => @plan.move(row, before)
    :wrap(row, name) => @plan.wrap(row, name)
    :gather(name, ids) => _ = @plan.gather(name, ids)
    :rename(group, name) => @plan.outline.rename(group, name)
    :ungroup(group) => @plan.outline.ungroup(group)
    :adopt(order) => if order.lists_the_same(@plan.outline) { @plan.outline = copy order }
  }
}

// A step can be glued if it's in the manual, is ready and has a break to put glue on.
pub spec fn Bench.can_glue(self, step: Step) -> Bool {
  steps_of(@plan).has(step) and step.is_ready(@plan.glue) and has_shared_break(step, @notes)
}

pub fn Bench.mark_glued(edit self, step: Step) {
  spec before = old @plan.glue
  claim every join in old @plan.glue.joins { @plan.glue.joins.has(join) }
  claim if old @can_glue(step) {
    @plan.glue.joins.size == before.joins.size + 1
      and before.joins.is_prefix_of(@plan.glue.joins)
      and @plan.glue.joins[before.joins.size].bonds == step.breaks(@notes)
  } else {
    identical(self, old self)
  }

  bonds = step.breaks(@notes)
  proof warnings.breaks_are_shared(step, @notes)
  if steps_of(@plan).has(step) and step.is_ready(@plan.glue) and not bonds.is_empty() {
    @plan.glue.joins.push(Join { bonds })
  }
}

pub fn Bench.dissolve(edit self, join: Join) {
  claim every bond: Bond {
    @plan.glue.has_bond(bond) == (old @plan.glue.has_bond(bond) and not join.bonds.has(bond))
  }

  claim every other in old @plan.glue.joins {
    @plan.glue.joins.has(other) == not other.bonds.any(bond => join.bonds.has(bond))
  }

  // Whatever no other glue holds comes free.
  claim every side: List<Id> {
    if (old @plan.glue).is_only_link(join, side) { @plan.glue.sets_apart(side) }
  }

  spec before = @plan.glue
  @plan.glue.dissolve(join)
  prove every side: List<Id> {
    if before.is_only_link(join, side) { @plan.glue.sets_apart(side) }
  } by {
    glue.apart_unless_glued(@plan.glue, side)
  }
}

// A noted break inside a piece has no glue if its own join was dissolved while another held, or if
// it was noted after its step was glued.
spec fn Bench.is_dry(self, contact: Contact) -> Bool {
  @notes.contacts.has(contact)
    and @plan.glue.holds(contact.first, contact.second)
    and every bond: Bond {
      if @plan.glue.has_bond(bond) { contact.across_from(bond.base) != bond.added }
    }
}

pub fn Bench.dry_breaks(self) -> List<Contact> {
  claim every contact: Contact { result.has(contact) == @is_dry(contact) }
  claim every contact: Contact { result.count_of(contact) <= 1 }

  numbers = @plan.glue.piece_numbers()
  var dry = List<Contact>()
  for contact in @notes.contacts {
    if numbers[contact.first] != numbers[contact.second] { continue }
    if @plan.glue.is_between(contact.first, contact.second) { continue }

    // A file that was edited by hand can have a contact twice.
    if not dry.has(contact) { dry.push(contact) }
  }

  dry.sorted_by(contact => (contact.first, contact.second))
}

// Does nothing unless the break is dry.
pub fn Bench.glue_dry_break(edit self, contact: Contact) {
  spec before = old @plan.glue
  claim if old @is_dry(contact) {
    @plan.glue.joins.size == before.joins.size + 1
      and before.joins.is_prefix_of(@plan.glue.joins)
      and @plan.glue.joins[before.joins.size].bonds is [bond]
      and contact.across_from(bond.base) == bond.added
  } else {
    identical(self, old self)
  }

  // The pieces are just what they were.
  claim every one: Id {
    every other: Id { @plan.glue.holds(one, other) == before.holds(one, other) }
  }

  if not @dry_breaks().has(contact) { return }
  proof if @plan.is_valid() {
    plan.held_only_if_listed(@plan, contact.first, contact.second)
  }

  // If this join ever becomes a step, that adds the lower fragment to the upper, as others do.
  (first, second) = (contact.first, contact.second)
  upper = @plan.outline.fragments().first_where(id => id == first or id == second)
  (base, added) = if upper == first { (first, second) } else { (second, first) }
  @plan.glue.joins.push(Join { bonds: [Bond { base, added }] })
  proof glue.join_merges(before, @plan.glue, @plan.glue.joins[before.joins.size], base, added)
}

// Whether this step was glued after `earlier`, and only because the outline had become `now`.
spec fn stands_in_the_way(step: Step, earlier: Plan, now: Outline) -> Bool {
  step.join is some(join)
    and not earlier.glue.has_join(join)
    and not step.is_among(steps_of(earlier))
    and any moved in steps_of(Plan { outline: now, glue: earlier.glue }) {
      moved.closes(join) and not moved.is_among(steps_of(earlier))
    }
}

// Undo and redo both come here. They bring back an outline, and leave the notes and glue alone.
pub fn Bench.restore_order(edit self, earlier: Bench) {
  claim identical(@plan.glue, old @plan.glue)
  claim identical(@notes, old @notes) and identical(@fragments, old @fragments)
  claim if fails { identical(self, old self) }
  claim if succeeds and @fragments.keys() == earlier.fragments.keys() {
    identical(@plan.outline, earlier.plan.outline)
  }

  claim if @plan.glue == earlier.plan.glue { succeeds }

  // Fragments that have gone are left out, and any new ones come last.
  claim if succeeds {
    earlier.plan.outline.marks
      .filter(mark => outline.is_kept(mark, @fragments.keys()))
      .is_prefix_of(@plan.outline.marks)
  }

  // Dissolving never stands in the way.
  claim if every join in @plan.glue.joins { earlier.plan.glue.has_join(join) } { succeeds }

  // New glue does if it's on a step that the move brought in, and the refusal names such a step.
  claim if @fragments.keys() == earlier.fragments.keys() and @plan.glue != earlier.plan.glue {
    steps = steps_of(old @plan)
    if fails GluedSince { step } {
      step < steps.size and stands_in_the_way(steps[step], earlier.plan, old @plan.outline)
    } else {
      every step in steps { not stands_in_the_way(step, earlier.plan, old @plan.outline) }
    }
  }

  proof lists_only_fragments(earlier)

  var restored = copy earlier.plan
  if @fragments.keys() != earlier.fragments.keys() {
    restored.outline.set_fragments(@fragments.keys())
  }

  if @plan.glue != restored.glue and glued_outside_of(restored, @plan) is some(step) {
    fail GluedSince { step }
  }

  @plan.outline = restored.outline
}

// Finds a step of `now` that was glued after `earlier`, and that its outline has no place for.
fn glued_outside_of(earlier: Plan, now: Plan) -> Size? {
  claim if every join in now.glue.joins { earlier.glue.has_join(join) } { result is none }

  planned = steps_of(earlier)

  // Dissolving changes steps too. With the same glue, two manuals differ only by what was moved.
  brought_in = steps_of(Plan { outline: now.outline, glue: earlier.glue })
    .filter(step => not step.is_among(planned))
  steps_of(now).find_where(step => {
    join = step.join else return false
    not earlier.glue.has_join(join)
      and not step.is_among(planned)
      and brought_in.any(moved => moved.closes(join))
  })
}
