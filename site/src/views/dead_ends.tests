// Marks each step of random benches, and holds the question and the verdict to a plain search.
import json
import random { Rng }
import test_tabs { BrowserTab, css, open_tab }
import ../rules/bench { Bench }
import ../rules/bones { handle, puzzle_box }
import ../rules/manual { Step, steps_of }
import ../rules/plain_search { has_glue_in_the_way, loses_last_order }
import ../rules/warnings { warnings_of }
import ./hands { store_bench, stored_text }

with test_tabs

fn can_mark(work: Bench, step: Step) -> Bool {
  step.is_ready(work.plan.glue) and not step.breaks(work.notes).is_empty()
}

// Some step loses the last order, though it has no warning. Few benches are like that.
fn treacherous_bench(edit rng: Rng, is_tidy: Bool) -> Bench {
  loop {
    var work = puzzle_box(edit rng, rng.between(5, 8))
    handle(edit rng, edit work, 3, rng.below(6))
    warnings = warnings_of(work.plan, work.notes)
    if warnings.is_empty() != is_tidy { continue }
    for at, step in steps_of(work.plan) {
      if loses_last_order(work, step) and not warnings.any(warning => warning.step == at) {
        return work
      }
    }
  }
}

fn check_mark(tab: BrowserTab, work: Bench, at: Size) {
  step = steps_of(work.plan)[at]
  has_lockout = warnings_of(work.plan, work.notes)
    .any(warning => warning.step == at and warning.problem is :lockout(_))
  store_bench(tab, work)
  tab.click("Mark glued: step {at + 1}")
  expect tab.count(css("dialog")) == Int(has_lockout or loses_last_order(work, step))
  if tab.count(css("dialog")) > 0 {
    expect tab.has_text(
      css("dialog h2"),
      if has_lockout { "shuts out" } else { "no way to finish" },
    )
    expect stored_text(tab) == json.encode(work)
    tab.click("It's glued anyway")
  }

  var glued = copy work
  glued.mark_glued(step)
  expect tab.count(css("dialog")) == 0 and stored_text(tab) == json.encode(glued)
  has_no_warnings = warnings_of(glued.plan, glued.notes).is_empty()
  is_stuck = has_no_warnings and has_glue_in_the_way(glued.plan, glued.notes)
  expect tab.has_text(css(".findings"), "no way to finish") == is_stuck
  expect tab.count(css(".verdict.sound")) == Int(has_no_warnings and not is_stuck)
}

test "a mark asks once, just when it has a lockout or loses the last order" {
  set_time_limit(120s)  // It searches for eight rare benches, and marks each ready step.
  var rng = random.new(1)
  tab = open_tab("/")
  for round in 0..8 {
    work = treacherous_bench(edit rng, round % 2 == 0)
    for at, step in steps_of(work.plan) {
      if can_mark(work, step) { check_mark(tab, work, at) }
    }
  }
}
