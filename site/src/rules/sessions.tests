// Works on the sample at random, and checks the manual after every action.
import json
import ../bench_file { read_bench }
import ./bench { Bench }
import ./fragment { Id, are_the_same, letters }
import ./manual { steps_of }
import ./outline { fragments_in }
import ./sample { femur }

type Action = move(u8, u8) | wrap(u8) | ungroup(u8) | glue(u8) | dissolve(u8) | undo

fn pick<T: Copy + Owned>(choices: [T], number: u8) -> T? {
  if choices.is_empty() { none } else { choices[Int(number) % choices.size] }
}

fn sides(work: Bench) -> List<(Text, Text)> {
  steps_of(work.plan).map(step => (letters(step.base), letters(step.added)))
}

fn act(edit work: Bench, edit history: List<Bench>, chosen: Action) {
  rows = work.plan.rows()
  if chosen is :move(_, _) | :wrap(_) | :ungroup(_) { history.push(work) }
  match chosen {
    :move(row, before) => {
      work.rearrange(:move(pick(rows, row) else return, rows.get(Int(before) % (rows.size + 1))))
    }
    :wrap(row) => work.rearrange(:wrap(pick(rows, row) else return, "New"))
    :ungroup(group) => work.rearrange(:ungroup(pick(work.plan.outline.groups(), group) else return))
    :glue(step) => {
      before = sides(work)
      ready = steps_of(work.plan).filter(other => other.is_ready(work.plan.glue))
      work.mark_glued(pick(ready, step) else return)
      expect sides(work) == before
    }
    :dissolve(join) => work.dissolve(pick(work.plan.glue.joins, join) else return)
    :undo => work.restore_order(history.pop() else return) catch bench.GluedSince(_) {}
  }
}

// Does the steps that are left, as a person would, with a heap of the pieces that are on the bench.
fn follow_manual(work: Bench) {
  rows = work.plan.rows()
  var heap = fragments_in(rows).map(id => work.plan.piece(id))
  expect heap.flat_map(piece => piece).sorted() == work.ids()

  steps = steps_of(work.plan)
  for join in work.plan.glue.joins { expect steps.count(step => step.join == join) == 1 }
  for step in steps.filter(step => step.join is none) {
    before = heap.size
    heap.retain(piece => not are_the_same(piece, step.base) and not are_the_same(piece, step.added))
    expect heap.size == before - 2
    heap.push(step.fragments())
  }

  tray = rows.find(:tray) else panic("no tray")
  expect heap.size == min(fragments_in(rows[..tray]).size, 1) + fragments_in(rows[tray..]).size
}

test "the manual always builds the outline into one piece" (actions: [Action; 30]) {
  var work = femur(), history = List<Bench>()
  for chosen in actions {
    act(edit work, edit history, chosen)
    follow_manual(work)
  }

  expect read_bench(json.encode(work)) == work
}
