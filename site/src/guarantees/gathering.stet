// What typing a subassembly's letters does to the bench. The page never runs this file, which is
// only here to be proved.
import ../rules/bench { Bench }
import ../rules/fragment { Id }
import ../rules/typed_list { read_letters }

// A list that's accepted carries off no fragment that she didn't type, and leaves none behind.
pub proof fn carries_just_what_was_typed(work: Bench, text: Str, id: Id) {
  claim if read_letters(text, work) returns typed {
    work.plan.carried_with(typed).has(:fragment(id)) == typed.has(id)
  }

  if work.fragments.has(id) {
    prove work.plan.outline.times_listed(id) == 1
    prove work.plan.piece(id).has(id)
  }
}

// Undo is never refused, and brings back the whole bench, and so every row, name and warning.
pub fn after_gathering_and_undoing(start: Bench, name: Str, ids: [Id]) -> Bench {
  claim succeeds and identical(result, start)

  var work = copy start
  work.rearrange(:gather(name, ids))
  work.restore_order(start)
  work
}
