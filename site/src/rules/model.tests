// A slow, plain bench, written from SPEC.md and README.md. It shares only types with the real one.
import ./fragment { Id }
import ./glue { Bond, Join }
import ./manual { Step }
import ./notes { Contact, Trap }
import ./outline { GroupId, Mark }

pub data Model {
  order: List<Mark>,
  names: Map<GroupId, Text>,
  // Each contact is here both ways round.
  contacts: Set<(Id, Id)>,
  traps: List<Trap>,
  joins: List<Join> = [],
}

fn ids_in(marks: [Mark]) -> List<Id> {
  marks.filter_map(mark => if mark is :fragment(id) { some(id) } else { none })
}

fn position(marks: [Mark], mark: Mark) -> Size { marks.find(mark) else panic("it's not there") }

// Follows the glue outward from these fragments.
pub fn reached(from: [Id], bonds: [Bond]) -> List<Id> {
  var found: List<Id> = from
  while bonds.first_where(bond => found.has(bond.base) != found.has(bond.added)) is some(bond) {
    found.push(if found.has(bond.base) { bond.added } else { bond.base })
  }

  found
}

pub fn Model.ids(self) -> List<Id> { ids_in(@order) }

pub fn Model.bonds(self) -> List<Bond> { @joins.flat_map(join => join.bonds) }

fn Model.in_order(self, ids: [Id]) -> List<Id> { @ids().filter(id => ids.has(id)) }

pub fn Model.piece(self, id: Id) -> List<Id> { @in_order(reached([id], @bonds())) }

// A row, with all that's inside it.
fn extent(marks: [Mark], row: Mark) -> List<Mark> {
  match row {
    :fragment(_) => [row]
    :start(group) | :end(group) =>
      marks[position(marks, :start(group))..=position(marks, :end(group))]
    :tray => []
  }
}

pub fn Model.rows(self) -> List<Mark> {
  @order.filter(mark => {
    inside = ids_in(extent(@order, mark))
    piece = @piece(inside.first() else return true)
    if mark is :fragment(id) { return piece[0] == id }
    not (inside.all(id => piece.has(id)) and inside.size < piece.size)
  })
}

// Whatever is hidden goes with the piece that hides it.
fn Model.set_rows(edit self, rows: [Mark]) {
  shown = @rows()
  @order = rows.flat_map(row => {
    :fragment(id) = row else return [row]
    piece = @piece(id)
    @order.filter(mark => {
      mark == row or not shown.has(mark) and piece.has(ids_in(extent(@order, mark))[0])
    })
  })
}

pub fn Model.move(edit self, row: Mark, before: Mark?) {
  var rows = @rows()
  held = extent(rows, row)
  if not held.any(mark => mark == before) {
    rows.retain(mark => not held.has(mark))
    at = if before is some(target) { position(rows, target) } else { rows.size }
    rows = rows[..at] + held + rows[at..]
  }

  @set_rows(rows)
  tray = position(@order, :tray)
  @order = @order[..=tray] + @order[tray..].filter(mark => mark is :fragment(_))
}

pub fn Model.add_group(edit self, name: Str) -> GroupId {
  var group: GroupId = 1
  while @order.has(:start(group)) { group += 1 }
  for bracket in [Mark.start(group), :end(group)] {
    @order.insert(position(@order, :tray), bracket)
  }

  @names[group] = name
  group
}

pub fn Model.wrap(edit self, row: Mark, name: Str) {
  group = @add_group(name)
  if position(@order, row) <= position(@order, :tray) { @move(:start(group), row) }
  @move(row, :end(group))
}

// She used to make an empty subassembly, and drag the rows into it one by one.
pub fn Model.gather(edit self, name: Str, typed: [Id]) {
  group = @add_group(name)
  for at, id in typed {
    piece = @piece(id)
    if not typed[..at].any(other => piece.has(other)) { @move(:fragment(piece[0]), :end(group)) }
  }
}

pub fn Model.remove_fragment(edit self, id: Id) {
  if @piece(id).size > 1 { return }
  @order.retain(mark => mark != :fragment(id))
  @contacts.retain(((one, other)) => one != id and other != id)
  @traps.retain(trap => trap.piece != id and trap.first != id and trap.second != id)
}

// Makes it as if this fragment had never been there.
pub fn Model.erase(edit self, id: Id) {
  for bond in @bonds() {
    if bond.base == id or bond.added == id { @dissolve(Join { bonds: [bond] }) }
  }

  @remove_fragment(id)
}

pub fn Model.breaks(self, step: Step) -> List<Bond> {
  pairs = step.base.flat_map(base => step.added.map(added => Bond { base, added }))
  pairs.filter(bond => @contacts.has((bond.base, bond.added)))
}

pub fn Model.is_ready(self, step: Step) -> Bool {
  step.join is none and [step.base, step.added].all(side => @piece(side[0]).size == side.size)
}

pub fn Model.mark_glued(edit self, step: Step) {
  bonds = @breaks(step)
  if @open_steps().has(step) and @is_ready(step) and bonds.size > 0 { @joins.push(Join { bonds }) }
}

// The noted breaks between two fragments of one piece, in the order of the alphabet.
pub fn Model.inner_breaks(self) -> List<Contact> {
  @ids().sorted().flat_map(first => {
    @piece(first)
      .sorted()
      .filter(second => first < second and @contacts.has((first, second)))
      .map(second => Contact { first, second })
  })
}

pub fn contact_of(bond: Bond) -> Contact {
  Contact { first: min(bond.base, bond.added), second: max(bond.base, bond.added) }
}

pub fn Model.dry_breaks(self) -> List<Contact> {
  glued = @bonds().map(contact_of)
  @inner_breaks().filter(contact => not glued.has(contact))
}

pub fn Model.glue_dry_break(edit self, contact: Contact) {
  if not @dry_breaks().has(contact) { return }
  pair = @in_order([contact.first, contact.second])
  @joins.push(Join { bonds: [Bond { base: pair[0], added: pair[1] }] })
}

pub fn Model.dissolve(edit self, part: Join) {
  at = @joins.find_where(join => join.bonds.has(part.bonds[0])) else panic("it isn't glued")
  bonds = @joins[at].bonds.filter(bond => not part.bonds.has(bond))
  if bonds.is_empty() { @joins.remove(at) } else { @joins[at] = Join { bonds } }
}

// Glues these rows from top to bottom, finishing each subassembly first, and returns what it built.
fn Model.build(self, rows: [Mark], edit steps: List<Step>) -> List<Id> {
  var base = List<Id>(), at = 0
  while at < rows.size {
    item = extent(rows, rows[at])
    added = if item is [:fragment(id)] {
      @piece(id)
    } else {
      @build(item[1..item.size - 1], edit steps)
    }

    if base.size > 0 and added.size > 0 { steps.push(Step { base, added }) }
    base += added
    at += item.size
  }

  base
}

// The steps that are still to be glued, in order.
pub fn Model.open_steps(self) -> List<Step> {
  rows = @rows()
  var steps = List<Step>()
  _ = @build(rows[..position(rows, :tray)], edit steps)
  steps
}

// The pieces that older glue had made, and that this join brought together.
pub fn Model.glued_step(self, join: Join) -> Step {
  at = @joins.find_where(whole => whole.bonds.has(join.bonds[0])) else panic("it isn't glued")
  older = @joins[..at].flat_map(other => other.bonds)
  Step {
    base: @in_order(reached(join.bonds.map(bond => bond.base), older)),
    added: @in_order(reached(join.bonds.map(bond => bond.added), older)),
    join,
  }
}

// An earlier order loses the fragments that have gone, and has those that are new on its tray.
pub fn Model.restore_order(edit self, earlier: Model, oldest_first: [Id]) {
  @names = copy earlier.names
  @order = earlier.order.filter(mark => not (mark is :fragment(id) and not oldest_first.has(id)))
    + oldest_first.filter(id => not earlier.ids().has(id)).map(id => Mark.fragment(id))
}
