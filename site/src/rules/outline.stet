// Where each fragment is: in nested subassemblies, or on the loose tray.
//
// An outline is one flat list that reads like "A (B C) D | E F". A subassembly is a pair of
// brackets, and all that follows the bar is on the tray. So a move only reorders a list, and can't
// lose or repeat anything.
import json { Json }
import ./fragment { Id, max_fragments }

part proofs/outline

pub type GroupId = Int where 0 <= it <= 1 << 40
pub type Mark = fragment(Id) | start(GroupId) | end(GroupId) | tray
pub Mark is Json

type Marks = List<Mark> where is_well_nested(it), "must be nested subassemblies, and then one tray"

pub type Outline { pub readonly marks: Marks, names: Map<GroupId, Text> }
pub Outline is Json

// Where the contents begin of the innermost subassembly that's open just before `at`. That's 0 for
// the outline itself.
pub spec fn opening(marks: [Mark], at: Int) -> Int {
  require 0 <= at <= marks.size
  decreases at
  claim 0 <= result <= at
  claim result == 0 or marks[result - 1] is :start(_)

  if at == 0 { return 0 }
  match marks[at - 1] {
    :start(_) => at
    :end(_) => opening(marks, max(opening(marks, at - 1) - 1, 0))
    :fragment(_) | :tray => opening(marks, at - 1)
  }
}

fn is_well_nested(marks: [Mark]) -> Bool {
  tray = marks.find(:tray) else return false
  var open = List<GroupId>()
  for mark in marks[..tray] {
    if mark is :start(group) { open.push(group) }
    if mark is :end(group) and open.pop() != group { return false }
  }

  open.is_empty()
    and marks[tray + 1..].all(mark => mark is :fragment(_))
    and Set.of(marks).size == marks.size
}

pub spec fn Outline.times_listed(self, id: Id) -> Int {
  @marks.count(mark => mark == :fragment(id))
}

pub spec fn Outline.has_same_fragments(self, other: Outline) -> Bool {
  every id: Id { @times_listed(id) == other.times_listed(id) }
}

pub fn Outline.lists_the_same(self, other: Outline) -> Bool {
  claim result == @has_same_fragments(other)

  for id in 0..max_fragments {
    listed = Mark.fragment(id)
    if @marks.count(mark => mark == listed) != other.marks.count(mark => mark == listed) {
      return false
    }
  }

  true
}

pub fn Outline.new() -> Outline { Outline { marks: [:tray], names: Map() } }

pub fn fragments_in(marks: [Mark]) -> List<Id> {
  marks.filter_map(mark => if mark is :fragment(id) { some(id) } else { none })
}

pub fn Outline.fragments(self) -> List<Id> { fragments_in(@marks) }

pub fn Outline.tray(self) -> Size {
  claim @marks.find(:tray) == result and opening(@marks, result) == 0
  claim every at in 0..result {
    if @marks[at] is :end(_) { opening(@marks, at) > 0 }
  }

  tray = @marks.find(:tray) else panic("an outline has a tray")
  proof brackets_pair_up(@marks, tray)
  tray
}

pub fn Outline.loose_fragments(self) -> List<Id> { fragments_in(@marks[@tray()..]) }

// Lists each subassembly before those that are inside it.
pub fn Outline.groups(self) -> List<GroupId> {
  @marks.filter_map(mark => if mark is :start(group) { some(group) } else { none })
}

// Returns a subassembly's brackets and all that's between them, or nothing if it has gone.
pub fn span_in(marks: [Mark], group: GroupId) -> List<Mark> {
  start = marks.find(:start(group)) else return []
  length = marks[start..].find(:end(group)) else return []
  marks[start..=start + length]
}

pub fn Outline.span(self, group: GroupId) -> List<Mark> { span_in(@marks, group) }

pub fn Outline.contents(self, group: GroupId) -> List<Id> { fragments_in(@span(group)) }

pub fn Outline.name_of(self, group: GroupId) -> Text {
  if @names.get(group) is some(name) { name } else { "Subassembly {group}" }
}

pub fn Outline.rename(edit self, group: GroupId, name: Str) { @names[group] = name }

// Whether `now` is `was`, with the carried marks lifted out and set down together just before
// `before`, or at the very end if that isn't there. Nothing can be moved into itself.
pub spec fn is_moved(now: [Mark], was: [Mark], carried: [Mark], before: Mark?) -> Bool {
  if before is some(target) and carried.has(target) { return now == was }
  rest = was.filter(mark => not carried.has(mark))
  at = rest.find_where(mark => mark == before) else rest.size
  is_loose = rest[..at].has(:tray)
  landed = was.filter(mark => carried.has(mark) and (mark is :fragment(_) or not is_loose))
  now == rest[..at] + landed + rest[at..]
}

// Whatever wasn't picked up is still in the order that it had.
pub proof fn a_move_disturbs_nothing_else(
  now: [Mark],
  was: [Mark],
  carried: [Mark],
  before: Mark?,
) {
  require is_moved(now, was, carried, before)
  claim now.filter(mark => not carried.has(mark)) == was.filter(mark => not carried.has(mark))

  if before is some(target) and carried.has(target) { return }
  rest = was.filter(mark => not carried.has(mark))
  at = rest.find_where(mark => mark == before) else rest.size
  filter_all(rest[..at], mark => not carried.has(mark))
  filter_all(rest[at..], mark => not carried.has(mark))
  is_loose = rest[..at].has(:tray)
  filter_none(
    was.filter(mark => carried.has(mark) and (mark is :fragment(_) or not is_loose)),
    mark => not carried.has(mark),
  )
}

// Puts the `carried` marks just before `before`, or else at the end of the tray. The tray holds
// only loose fragments, so a subassembly that lands there is broken up.
pub fn Outline.move(edit self, carried: [Mark], before: Mark?) {
  claim @has_same_fragments(old self)
  claim is_moved(@marks, old @marks, carried, before)

  if before is some(target) and carried.has(target) { return }
  staying = @marks.filter(mark => not carried.has(mark))
  at = staying.find_where(mark => mark == before) else staying.size
  is_loose = staying[..at].has(:tray)
  moving = @marks.filter(mark => carried.has(mark) and (mark is :fragment(_) or not is_loose))

  // allow(slow-guard): An outline has only a few dozen marks.
  @marks = staying[..at] + moving + staying[at..]
}

pub spec fn Outline.has_added(self, group: GroupId, name: Str, earlier: Outline) -> Bool {
  (above, loose) = (earlier.marks[..earlier.tray()], earlier.marks[earlier.tray()..])
  @marks == above + [Mark.start(group), Mark.end(group)] + loose and @name_of(group) == name
}

fn Outline.free_group(self) -> GroupId {
  claim not @marks.has(:start(result))

  var group: GroupId = 1
  while @marks.has(:start(group)) { group += 1 }
  group
}

// Adds an empty subassembly at the bottom of the outline.
pub fn Outline.add_group(edit self, name: Str) -> GroupId {
  claim @has_same_fragments(old self)
  claim @has_added(result, name, old self)

  group = @free_group()
  tray = @tray()

  // allow(slow-guard): An outline has only a few dozen marks.
  @marks = @marks[..tray] + [Mark.start(group), Mark.end(group)] + @marks[tray..]
  @names[group] = name
  group
}

// Whether this is `was`, with the carried marks lifted out and set down in a new subassembly, which
// is just above the tray.
pub spec fn Outline.has_gathered(self, group: GroupId, carried: [Mark], was: [Mark]) -> Bool {
  tray = was.find(:tray) else return false
  above = was[..tray].filter(mark => not carried.has(mark))
  loose = was[tray..].filter(mark => not carried.has(mark))
  not was.has(:start(group))
    and @marks == above + [Mark.start(group)] + carried + [Mark.end(group)] + loose
}

// Adds a subassembly at the bottom of the outline, and moves the `carried` marks into it, in the
// order given.
pub fn Outline.gather(edit self, name: Str, carried: [Mark]) -> GroupId {
  proved require every mark in carried { @marks.has(mark) }
  claim @has_same_fragments(old self)
  claim @has_gathered(result, carried, old @marks) and @name_of(result) == name
  claim every group in old @groups() { @name_of(group) == old @name_of(group) }

  spec was = self
  group = @free_group()
  tray = @tray()
  above = @marks[..tray].filter(mark => not carried.has(mark))
  loose = @marks[tray..].filter(mark => not carried.has(mark))

  // allow(slow-guard): An outline has only a few dozen marks.
  @marks = above + [Mark.start(group)] + carried + [Mark.end(group)] + loose
  @names[group] = name

  // Neither outline repeats a fragment, so it's enough that they have the same ones.
  proof has_no_repeats(was)
  proof has_no_repeats(self)
  prove every id: Id { @marks.has(:fragment(id)) == was.marks.has(:fragment(id)) }
  group
}

// Removes a subassembly, and leaves what it held in its place.
pub fn Outline.ungroup(edit self, group: GroupId) {
  claim @has_same_fragments(old self)

  // allow(slow-guard): An outline has only a few dozen marks.
  @marks = @marks.filter(mark => mark != :start(group) and mark != :end(group))
  _ = @names.swap_remove(group)
}

// Lays the same fragments out afresh, and forgets the names of any subassemblies that are left out.
pub fn Outline.lay_out(edit self, take marks: List<Mark>) {
  // allow(slow-guard): An outline has only a few dozen marks.
  @marks = marks
  @names.retain((group, _) => @marks.has(:start(group)))
}

pub fn is_kept(mark: Mark, ids: [Id]) -> Bool {
  if mark is :fragment(id) { ids.has(id) } else { true }
}

// Drops the fragments that aren't among `ids`, and puts any that are new on the tray.
pub fn Outline.set_fragments(edit self, ids: [Id]) {
  proved require every id: Id { @times_listed(id) <= 1 }
  claim every id: Id { @times_listed(id) == Int(ids.has(id)) }
  spec kept = (old @marks).filter(mark => is_kept(mark, ids))
  claim kept.is_prefix_of(@marks)
  claim if every id in ids { (old self).times_listed(id) == 1 } { @marks == kept }

  var marks = @marks.filter(mark => is_kept(mark, ids))
  for at, id in ids {
    invariant every other: Id {
      marks.count(mark => mark == :fragment(other))
        == Int(ids[..at].has(other) or ids.has(other) and @times_listed(other) == 1)
    }

    if not marks.has(:fragment(id)) { marks.push(:fragment(id)) }
  }

  @marks = marks
}
