// Works at random on a bench and on a plain model of it, and compares them after every action.
import json
import ../bench_file { read_bench }
import ./bench { Bench, Rearrangement }
import ./finder { find_order }
import ./fragment { Fragment, Id, are_the_same, letter, letters }
import ./glue { Glue }
import ./manual { Step, steps_of }
import ./model { Model, contact_of }
import ./moves { Moves }
import ./notation { add_chip, read_specimen }
import ./notes { Contact, Trap }
import ./outline { GroupId, Outline, fragments_in }
import ./plan { Plan }
import ./sample { femur }
import ./typed_list { read_letters }
import ./warnings { Warning, warnings_of }
import ./wording

type Move = move(u8, u8) | wrap(u8) | add_group | rename(u8) | ungroup(u8)

type Note =
  | add_fragment
  | rename(u8)
  | remove_fragment(u8)
  | toggle_contact(u8, u8)
  | toggle_trap(u8, u8, u8)

// Gluing comes in runs, or few sessions would get as far as a large piece.
type Action =
  | move(u8, u8)
  | rearrange(Move)
  | type_letters([u8; 4], finishes_pieces: Bool)
  | accept_order
  | note(Note)
  | glue([u8; 3])
  | glue_any(u8)
  | glue_break(u8)
  | dissolve(u8)
  | dissolve_and_glue_break(u8, u8)
  | undo
  | redo

data State { work: Bench, plain: Model }

// `history` is the real one, and `past` and `future` are the model's.
data Session { now: State, history: Moves, past: List<Model> = [], future: List<Model> = [] }

fn pick<T: Copy + Owned>(choices: [T], number: u8) -> T? {
  if choices.is_empty() { none } else { choices[Int(number) % choices.size] }
}

fn contacts_of(work: Bench) -> Set<(Id, Id)> {
  Set.of(work.notes.contacts.flat_map(it => [(it.first, it.second), (it.second, it.first)]))
}

fn subassemblies(order: Outline) -> Map<GroupId, Text> {
  Map.of(order.groups(), group => (group, order.name_of(group)))
}

fn start_on(work: Bench) -> State {
  order = work.plan.outline
  names = subassemblies(order)
  plain = Model { order: order.marks, names, contacts: contacts_of(work), traps: work.notes.traps }
  State { work, plain }
}

fn plan_of(plain: Model) -> Plan {
  var order = Outline()
  order.lay_out(plain.order)
  Plan { outline: order, glue: Glue { joins: plain.joins } }
}

fn State.rearrange(edit self, chosen: Move) {
  (rows, groups) = (@plain.rows(), @work.plan.outline.groups())
  match chosen {
    :move(from, to) => {
      (row, before) = (pick(rows, from) else return, rows.get(Int(to) % (rows.size + 1)))
      made = subassemblies(@work.plan.outline)
      @work.rearrange(:move(row, before))
      @plain.move(row, before)

      // Whether it's shown or not, a subassembly is lost only by a move to the tray.
      if not rows[..Int(to) % (rows.size + 1)].has(:tray) {
        expect subassemblies(@work.plan.outline) == made
      }
    }
    :wrap(number) => {
      row = pick(rows, number) else return
      @work.rearrange(:wrap(row, "Wrapped {number}"))
      @plain.wrap(row, "Wrapped {number}")
    }
    :add_group => {
      @work.rearrange(:gather("Added", []))
      _ = @plain.add_group("Added")
    }
    :rename(number) => {
      group = pick(groups, number) else return
      @work.rearrange(:rename(group, "Renamed {number}"))
      @plain.names[group] = "Renamed {number}"
    }
    :ungroup(number) => {
      group = pick(groups, number) else return
      @work.rearrange(:ungroup(group))
      @plain.order.retain(mark => mark != :start(group) and mark != :end(group))
    }
  }
}

// Types up to four letters, and then perhaps the rest of their pieces.
fn State.type_letters(edit self, numbers: [u8], finishes_pieces: Bool) {
  picked = numbers[..Int(numbers[0]) % 5].filter_map(number => pick(@plain.ids(), number))
  whole = Set.of(picked + picked.flat_map(id => @plain.piece(id))).keys()
  typed = if finishes_pieces { whole } else { Set.of(picked).keys() }
  text = typed.map(letter).join(" ")
  if typed != whole {
    expect read_letters(text, @work) fails :part_of_piece(_, _)
    return
  }

  (made, rows) = (subassemblies(@work.plan.outline), @work.plan.rows())
  @work.rearrange(:gather("Typed", read_letters(text, @work)))
  @plain.gather("Typed", typed)

  // It holds just what was typed, and every other row is still seen, in the order that it had.
  order = @work.plan.outline
  [added] = order.groups().filter(group => not made.has(group)) else panic("one is added")
  expect are_the_same(order.contents(added), typed)
  expect made.all((group, name) => order.name_of(group) == name)
  expect @work.plan.rows().filter(row => not order.span(added).has(row))
    == rows.filter(row => not typed.any(id => row == :fragment(id)))
}

fn State.note(edit self, chosen: Note) {
  ids = @plain.ids()
  match chosen {
    :add_fragment => {
      id = @work.free_id() else return
      add_chip(edit @work, id)
      @plain.order.push(:fragment(id))
    }
    :rename(number) => {
      id = pick(ids, number) else return
      @work.set_fragment(id, Fragment { name: "Renamed", spot: @work.fragments[id].spot })
    }
    :remove_fragment(number) => {
      id = pick(ids, number) else return
      @work.remove_fragment(id)
      @plain.remove_fragment(id)
    }
    :toggle_contact(first, second) => {
      (one, other) = (pick(ids, first) else return, pick(ids, second) else return)
      for pair in [(one, other), (other, one)] {
        if not @plain.contacts.swap_remove(pair) { @plain.contacts.add(pair) }
      }

      if @work.notes.touches(one, other) {
        @work.remove_contact(one, other)
      } else {
        @work.add_contact(one, other)
      }
    }
    :toggle_trap(a, b, c) => {
      [piece, first, second] = [a, b, c].filter_map(number => pick(ids, number)) else return
      trap = notes.trap_between(piece, first, second) else return
      if @plain.traps.find_where(noted => Trap { ..noted, remark: "" } == trap) is some(at) {
        @work.remove_trap(@plain.traps[at])
        @plain.traps.remove(at)
      } else {
        @work.add_trap(trap)
        @plain.traps.push(trap)
      }
    }
  }
}

fn sides(steps: [Step]) -> List<(Text, Text)> {
  steps.map(step => (letters(step.base), letters(step.added)))
}

fn State.mark_glued(edit self, step: Step) {
  before = sides(steps_of(@work.plan))
  @work.mark_glued(step)
  @plain.mark_glued(step)
  expect sides(steps_of(@work.plan)) == before
}

fn State.glue_dry_break(edit self, contact: Contact) {
  (rows, steps) = (@work.plan.rows(), steps_of(@work.plan))
  warned = warnings_of(@work.plan, @work.notes)
  @work.glue_dry_break(contact)
  @plain.glue_dry_break(contact)
  expect @work.plan.rows() == rows and steps_of(@work.plan) == steps
  expect warnings_of(@work.plan, @work.notes) == warned
}

fn lacks(steps: [Step], step: Step) -> Bool {
  (base, added) = sides([step])[0]
  not sides(steps).has((base, added)) and not sides(steps).has((added, base))
}

// An order can't come back while a join that has been glued since wasn't one of its steps, unless
// the move changed nothing about where that join's fragments meet.
fn State.obstacle(self, wanted: Model) -> Size? {
  var then = plan_of(wanted)
  then.outline.set_fragments(@work.ids())
  planned = steps_of(then)
  then.outline = copy @work.plan.outline
  changed = steps_of(then).filter(step => lacks(planned, step))
  steps_of(@work.plan).find_where(step => {
    part = step.join else return false
    is_new = not wanted.joins.any(join => part.bonds.all(bond => join.bonds.has(bond)))
    is_new and lacks(planned, step) and part.bonds.any(bond => changed.any(moved => {
      [moved.base, moved.added].all(side => side.has(bond.base) or side.has(bond.added))
    }))
  })
}

fn Session.travel(edit self, is_undo: Bool) {
  edit from = if is_undo { @past } else { @future }
  var moved = copy @history
  found = if is_undo { moved.undo(@now.work) } else { moved.redo(@now.work) }
  expect (found is none) == from.is_empty()
  (some(real), some(wanted)) = (found, from.pop()) else return
  if @now.obstacle(wanted) is some(step) {
    expect @now.work.restore_order(real) fails bench.GluedSince { step }
    from.push(wanted)
    return
  }

  if is_undo { @future.push(@now.plain) } else { @past.push(@now.plain) }
  @history = moved
  @now.work.restore_order(real)
  @now.plain.restore_order(wanted, @now.work.fragments.keys())
}

fn wording_of(work: Bench) -> List<(Text, Text)> {
  steps = steps_of(work.plan)
  steps.map(step => (wording.section(work, step), wording.instruction(work, steps, step)))
}

// Dissolving can leave a piece's fragments far apart in the outline. A move that goes nowhere
// gathers them and changes no row, so it mustn't change a word of the manual.
fn expect_wording_follows_rows(work: Bench) {
  var gathered = copy work
  gathered.rearrange(:move(:tray, none))
  expect gathered.plan.rows() == work.plan.rows() and wording_of(gathered) == wording_of(work)
}

fn Session.act(edit self, chosen: Action) {
  before = copy @now
  match chosen {
    :move(from, to) => @now.rearrange(:move(from, to))
    :rearrange(move) => @now.rearrange(move)
    :type_letters(numbers, finishes_pieces) => @now.type_letters(numbers, finishes_pieces)
    :accept_order => if find_order(@now.work) is :proposal(order) {
      @now.work.rearrange(:adopt(order))
      @now.plain.order = copy order.marks
      @now.plain.names = subassemblies(order)
    }
    :note(note) => @now.note(note)
    :glue(numbers) => for number in numbers {
      ready = @now.plain.open_steps().filter(step => @now.plain.is_ready(step))
      @now.mark_glued(pick(ready, number) else return)
    }
    :glue_any(number) => {
      // It may be glued already, not ready, or from an order that has been left.
      steps = ([before.plain] + @past).flat_map(plain => steps_of(plan_of(plain)))
      @now.mark_glued(pick(steps, number) else return)
    }
    // It may be glued already, or between two pieces.
    :glue_break(number) => @now.glue_dry_break(pick(before.work.notes.contacts, number) else return)
    :dissolve_and_glue_break(join, number) => {
      @act(:dissolve(join))
      @now.glue_dry_break(pick(@now.plain.dry_breaks(), number) else return)
    }
    :dissolve(number) => {
      join = pick(steps_of(@now.work.plan).filter_map(step => step.join), number) else return
      @now.work.dissolve(join)
      @now.plain.dissolve(join)
      expect_wording_follows_rows(@now.work)
    }
    :undo | :redo => @travel(chosen is :undo)
  }

  is_move = chosen is :move(_, _) | :rearrange(_) | :type_letters(_, _) | :accept_order
  if is_move and @now.work != before.work {
    @history.record(before.work)
    @past.push(before.plain)
    @future.clear()
  }

  // A fragment that's removed is gone from every order, whichever one gets its letter next.
  for id in before.plain.ids().filter(id => not @now.plain.ids().has(id)) {
    @history.forget(id)
    for edit other in @past { other.erase(id) }
    for edit other in @future { other.erase(id) }
  }
}

fn State.compare(self) {
  (order, steps) = (@work.plan.outline, steps_of(@work.plan))
  expect order.marks == @plain.order and @work.plan.rows() == @plain.rows()
  expect order.groups().all(group => order.name_of(group) == @plain.names[group])
  expect @work.ids() == @plain.ids().sorted()
  expect @work.ids().all(id => @work.plan.piece(id) == @plain.piece(id))
  expect contacts_of(@work) == @plain.contacts and @work.notes.traps == @plain.traps
  expect @work.plan.glue.joins == @plain.joins
  expect steps.filter(step => step.join is none) == @plain.open_steps()
  for step in steps {
    if step.join is some(join) { expect step == @plain.glued_step(join) }
  }

  joins = steps.filter_map(step => step.join) + @work.plan.glue.late_joins()
  shown = joins.flat_map(join => join.bonds)
  expect shown.size == @plain.bonds().size and Set.of(shown) == Set.of(@plain.bonds())
  expect steps.all(step => not step.base.any(id => step.added.has(id)))

  // Every noted break inside a piece is in the manual exactly once, as glued or as dry.
  expect @work.dry_breaks() == @plain.dry_breaks()
  listed = shown.map(contact_of) + @work.dry_breaks()
  expect @plain.inner_breaks().all(contact => listed.count(other => other == contact) == 1)
}

fn shuts_out(piece: [Id], trap: Trap) -> Bool {
  piece.has(trap.first) and piece.has(trap.second) and not piece.has(trap.piece)
}

// Goes through the manual as a person would, with a heap of the pieces that are on the bench, and
// expects a warning wherever she'd be in trouble, and nowhere else.
fn State.follow_manual(self) {
  rows = @plain.rows()
  var heap = fragments_in(rows).map(id => @plain.piece(id))
  expect heap.flat_map(piece => piece).sorted() == @work.ids()

  steps = steps_of(@work.plan)
  var trouble = List<Warning>()
  var open_traps = @plain.traps.filter(trap => {
    not [trap.first, trap.second].all(id => @plain.piece(trap.piece).has(id))
  })

  for at, step in steps {
    if step.join is none {
      before = heap.size
      heap.retain(piece => not [step.base, step.added].any(side => are_the_same(piece, side)))
      expect heap.size == before - 2
      heap.push(step.base + step.added)
    }

    for trap in open_traps.filter(trap => shuts_out(step.base + step.added, trap)) {
      trouble.push(Warning { step: at, problem: :lockout(trap) })
      open_traps.retain(other => other != trap)
    }

    if @plain.breaks(step).is_empty() {
      trouble.push(Warning { step: at, problem: :no_shared_break })
    }
  }

  expect warnings_of(@work.plan, @work.notes) == trouble

  // A glued step is blamed for just the fragments that are shut out of a piece as it is now.
  for trap in @plain.traps {
    blamed = trouble.first_where(warning => warning.problem == :lockout(trap))
    expect (blamed is some(warning) and steps[warning.step].join is not none)
      == shuts_out(@plain.piece(trap.first), trap)
  }

  tray = rows.find(:tray) else panic("no tray")
  expect heap.size == min(fragments_in(rows[..tray]).size, 1) + fragments_in(rows[tray..]).size
  loose = fragments_in(rows[tray..]).flat_map(id => @plain.piece(id))
  expect are_the_same(@work.plan.outline.loose_fragments(), loose)
}

fn work_on(specimen: Bench, actions: [Action]) {
  var session = Session { now: start_on(specimen), history: Moves() }
  for chosen in actions {
    session.act(chosen)
    session.now.compare()
    session.now.follow_manual()
  }

  expect read_bench(json.encode(session.now.work)) == session.now.work
}

test "work on the sample agrees with the model" (actions: [Action; 50]) {
  work_on(femur(), actions)
}

// Its six fragments lie in two rows, so a join often has several breaks, and can come apart.
test "work on a small specimen agrees with the model" (actions: [Action; 50]) {
  ladder = read_specimen("(AB)(CD)(EF)|", "AB CD EF AC BD CE DF", traps: "ABD BAC CDF FCE")
  work_on(ladder, actions)
}

// Each of its fragments touches all the others, so most joins leave dry breaks when they go.
test "work on a finished specimen agrees with the model" (actions: [Action; 30]) {
  cluster = read_specimen("(BA)(DC)E|", "AB AC AD AE BC BD BE CD CE DE", traps: "ABD ECD")
  work_on(cluster, List.filled(2, Action.glue([0, 0, 0])) + actions)
}

test "work on an empty bench agrees with the model" (count: u8, actions: [Action; 20]) {
  chips = List.filled(Int(count) % 4, Action.note(:add_fragment))
  work_on(Bench("Empty"), chips + actions)
}

// Each of these changes leaves every join as it was, apart from those that G is part of.
const changes_around_g: List<Rearrangement> = [
  :rename(1, "Renamed"), :wrap(:start(2), "Wrapped"), :move(:fragment(1), :fragment(0)),
  :move(:start(2), :start(1)), :move(:fragment(6), none),
]

test "no work on the joins that a move left alone stops its undo or redo" (jobs: [(u8, u8); 12]) {
  specimen = read_specimen("(AB)(CD)(EF)G|", "AB CD EF AC BD CE DF FG")
  for change in changes_around_g {
    var work = copy specimen
    work.rearrange(change)
    moved = copy work
    for (kind, number) in jobs {
      steps = steps_of(work.plan).filter(step => not step.has(6))
      if kind % 3 == 0 {
        work.dissolve(pick(steps.filter_map(step => step.join), number) else continue)
      } else {
        ready = steps.filter(step => step.is_ready(work.plan.glue))
        work.mark_glued(pick(ready, number) else continue)
      }

      expect work.restore_order(specimen) succeeds
      expect work.restore_order(moved) succeeds
    }
  }
}
