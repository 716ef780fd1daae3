// Asks for an order on random benches, and holds each answer to README.md with a plain search.
import random
import ./bench { Bench }
import ./bones { bone, glue_pairs, handle, puzzle_box, tangle }
import ./dead_ends
import ./finder { Answer, find_order }
import ./fragment { Id }
import ./glue { Join }
import ./manual { steps_of }
import ./notes { Notes, Trap }
import ./outline { GroupId, Outline, fragments_in, span_in }
import ./plain_search { has_working_order, in_outline, linked_to, to_be_placed }
import ./plan { Plan }
import ./warnings { warnings_of }

fn seen_in(current: Plan, group: GroupId) -> List<Id> {
  fragments_in(span_in(current.as_seen(), group)).sorted()
}

fn check_proposal(work: Bench, order: Outline) {
  (before, after) = (work.plan, Plan { outline: order, glue: work.plan.glue })
  expect warnings_of(after, work.notes).is_empty() and order.fragments().sorted() == work.ids()
  expect in_outline(after).sorted() == to_be_placed(before, work.notes)

  kept = before.outline.groups().filter(group => order.groups().has(group))
  for group in before.outline.groups() {
    (held, is_shown) = (seen_in(before, group), before.rows().has(:start(group)))
    if kept.has(group) {
      expect order.name_of(group) == before.outline.name_of(group)
      expect seen_in(after, group).filter(id => in_outline(before).has(id)) == held
      expect after.rows().has(:start(group)) == is_shown
    } else {
      wanted = kept.map(other => seen_in(before, other)) + [held]
      expect is_shown and not has_working_order(before, work.notes, kept: wanted)
    }
  }

  for group in order.groups().filter(group => not kept.has(group)) {
    expect order.groups().count(other => order.name_of(other) == order.name_of(group)) == 1
    var ungrouped = copy after
    ungrouped.outline.ungroup(group)
    expect not warnings_of(ungrouped, work.notes).is_empty()
  }
}

fn can_obey(work: Bench, traps: [Trap]) -> Bool {
  has_working_order(Plan { outline: work.plan.outline }, Notes { ..work.notes, traps })
}

fn works_without(work: Bench, joins: [Join]) -> Bool {
  var freed = copy work
  for join in joins { freed.dissolve(join) }
  has_working_order(freed.plan, freed.notes)
}

// Every way to leave out one or more of these.
fn shorter_lists(joins: [Join]) -> List<List<Join>> {
  var lists: List<List<Join>> = [[]]
  for join in joins { lists += lists.map(list => list + [join]) }
  lists[..lists.size - 1]
}

fn check_reason(work: Bench, answer: Answer) {
  expect not has_working_order(work.plan, work.notes)
  unglued = Plan { outline: work.plan.outline }
  sets = Set.of(in_outline(unglued).map(id => linked_to([id], unglued, work.notes))).keys().sorted()
  if sets.size > 1 {
    expect answer == :unlinked(sets)
  } else if not can_obey(work, work.notes.traps) {
    :traps_conflict(traps) = answer else panic("the traps conflict")
    expect traps.all(trap => work.notes.traps.has(trap)) and not can_obey(work, traps)
    expect traps.all(trap => can_obey(work, traps.filter(other => other != trap)))
  } else {
    :glue_in_the_way(joins) = answer else panic("glue is in the way")
    expect works_without(work, joins)
    expect shorter_lists(joins).all(fewer => not works_without(work, fewer))
    expect joins.all(join => {
      steps_of(work.plan).any(step => step.join == join)
        or join.bonds.size == 1 and work.plan.glue.late_joins().has(join)
    })
  }
}

// The two checks that come with every move or mark.
fn check_in_passing(work: Bench, answer: Answer) {
  expect dead_ends.has_glue_in_the_way(work) == (answer is :glue_in_the_way(_))
  for step in steps_of(work.plan).filter(step => step.is_ready(work.plan.glue)) {
    expect dead_ends.loses_last_order(work, step) == plain_search.loses_last_order(work, step)
  }

  // Marking a dry break asks nothing.
  for contact in work.dry_breaks() {
    var glued = copy work
    glued.glue_dry_break(contact)
    expect has_working_order(glued.plan, glued.notes) == (answer is :already_works | :proposal(_))
  }
}

fn check_answer(work: Bench) {
  answer = find_order(work)
  check_in_passing(work, answer)
  is_done = warnings_of(work.plan, work.notes).is_empty()
    and in_outline(work.plan).sorted() == to_be_placed(work.plan, work.notes)
  expect (answer == :already_works) == is_done
  if answer is :proposal(order) {
    check_proposal(work, order)
  } else if not is_done {
    check_reason(work, answer)
  }
}

test "each answer about a small tangle is right" (seed: u32) {
  var rng = random.new(seed)
  for _ in 0..10 {
    count = rng.between(1, 8)
    var work = tangle(edit rng, count, 0.3 + rng.float() * 0.6, rng.below(count * 2))
    handle(edit rng, edit work, rng.below(5), rng.below(4).pow(3))
    check_answer(work)
  }
}

test "each answer about a bench with many traps and much glue is right" (seed: u32) {
  var rng = random.new(seed)
  for _ in 0..10 {
    count = rng.between(4, 8)
    var work = puzzle_box(edit rng, count)
    glue_pairs(edit rng, edit work, rng.between(count / 2, count * 2))
    handle(edit rng, edit work, 0, rng.below(4).pow(2))
    check_answer(work)
  }
}

test "each answer about a bone of twelve fragments is right" (seed: u32) {
  var rng = random.new(seed)
  var work = bone(edit rng, 12, rng.between(1, 3), rng.between(1, 4))
  handle(edit rng, edit work, rng.below(4), rng.below(20))
  check_answer(work)
}

fn large_bone(seed: u32) -> Bench {
  var rng = random.new(seed)
  var work = bone(edit rng, rng.between(13, 26), rng.between(1, 4), rng.between(1, 4))
  handle(edit rng, edit work, rng.below(6), rng.below(40))
  work
}

test "it doesn't give up on a real bone of any size" (seed: u32) {
  expect find_order(large_bone(seed)) != :gave_up
}

test "a check in passing raises no false alarm about a large bone" (seed: u32) {
  work = large_bone(seed)
  expect not dead_ends.has_glue_in_the_way(work) or find_order(work) is :glue_in_the_way(_)
  for step in steps_of(work.plan).filter(step => dead_ends.loses_last_order(work, step)) {
    var glued = copy work
    glued.mark_glued(step)
    expect find_order(work) is :already_works | :proposal(_)
    expect find_order(glued) is :glue_in_the_way(_) | :traps_conflict(_)
  }
}

test "it doesn't give up on subassemblies whose fragments lie far apart" {
  expect find_order(large_bone(each(109, 252, 131075))) is :proposal(_)
}
