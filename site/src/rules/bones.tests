// Made-up specimens, drawn at random from a seed.
import random { Rng }
import ./bench { Bench }
import ./manual { steps_of }
import ./notation { add_chip }
import ./notes { trap_between }

fn chips(count: Int) -> Bench {
  var work = Bench("Specimen")
  for id in 0..count { add_chip(edit work, id) }
  work
}

// Any two fragments may touch, and any three may make a trap. They're all on the tray.
pub fn tangle(edit rng: Rng, count: Int, touching: F64, traps: Int) -> Bench {
  var work = chips(count)
  for one in 0..count {
    for other in 0..one {
      if rng.chance(touching) { work.add_contact(one, other) }
    }
  }

  for _ in 0..traps {
    [piece, one, other] = rng.sample(work.ids(), 3) else break
    if trap_between(piece, one, other) is some(trap) { work.add_trap(trap) }
  }

  work
}

// The fragments lie along a shaft, and each touches the `nearest` few, and at least one that's
// before it. A third of them have `traps_each` traps between their neighbors.
pub fn bone(edit rng: Rng, count: Int, nearest: Int, traps_each: Int) -> Bench {
  var work = chips(count)
  ids = work.ids()
  length = 1 + rng.below(6)
  places = ids.map(_ => [rng.below(100 * length), rng.below(100), rng.below(100)])
  for id in ids {
    others =
      ids.filter(other => other != id).sorted_by(other => distance(places[id], places[other]))
    for other in others[..nearest] { work.add_contact(id, other) }
    if others.first_where(other => other < id) is some(other) { work.add_contact(id, other) }
  }

  for piece in rng.sample(ids, count.ceil_div(3)) {
    for _ in 0..traps_each {
      [one, other] = rng.sample(ids.filter(id => work.notes.touches(piece, id)), 2) else break
      if trap_between(piece, one, other) is some(trap) { work.add_trap(trap) }
    }
  }

  work
}

// The traps are many, but the letters' own order obeys them all, so it's glue that gets in the way.
pub fn puzzle_box(edit rng: Rng, count: Int) -> Bench {
  var work = tangle(edit rng, count, 0.2 + rng.float() * 0.7, 0)
  for id in 1..count { work.add_contact(id, rng.below(id)) }
  for _ in 0..rng.between(count, count * 4) {
    [piece, one, other] = rng.sample(work.ids(), 3) else break
    trap = trap_between(piece, one, other) else continue
    if piece < trap.second { work.add_trap(trap) }
  }

  work
}

fn distance(from: [Int], to: [Int]) -> Int { [0, 1, 2].sum(axis => (from[axis] - to[axis]).pow(2)) }

// Joins pairs of pieces that touch, heedless of warnings, and leaves them in the outline.
pub fn glue_pairs(edit rng: Rng, edit work: Bench, tries: Int) {
  for _ in 0..tries {
    contact = rng.choice(work.notes.contacts) else return
    for id in [contact.first, contact.second] {
      work.rearrange(:move(:fragment(work.plan.piece(id)[0]), work.plan.rows()[0]))
    }

    step = steps_of(work.plan).first_where(it => it.join is none) else continue
    work.mark_glued(step)
  }
}

// Moves rows about, puts some in subassemblies, and then glues and dissolves, heedless of warnings.
pub fn handle(edit rng: Rng, edit work: Bench, groups: Int, jobs: Int) {
  for _ in 0..groups { work.rearrange(:gather("Subassembly {rng.below(4)}", [])) }
  for row in work.plan.rows() {
    rows = work.plan.rows()
    tray = rows.find(:tray) else panic("an outline has a tray")
    if rng.chance(0.8) { work.rearrange(:move(row, rng.choice(rows[..=tray]))) }
  }

  for _ in 0..jobs {
    steps = steps_of(work.plan)
    match rng.below(12) {
      0 => work.dissolve(rng.choice(steps.filter_map(step => step.join)) else continue)
      1 | 2 => work.glue_dry_break(rng.choice(work.dry_breaks()) else continue)
      3 => {
        contact = rng.choice(work.notes.contacts) else continue
        work.remove_contact(contact.first, contact.second)
      }
      4 => work.add_contact(rng.below(work.fragments.size), rng.below(work.fragments.size))
      5 | 6 => work.rearrange(
        :move(rng.choice(work.plan.rows()) else continue, rng.choice(work.plan.rows()))
      )
      else => {
        ready = steps.filter(step => step.is_ready(work.plan.glue))
        work.mark_glued(rng.choice(ready) else continue)
      }
    }
  }
}
