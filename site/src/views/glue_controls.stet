// Marks a step as glued, and records that its join has been dissolved.
import icons { Icon }
import widgets/toasts
import ../rules/fragment { Id, letters }
import ../rules/glue { Join }
import ../rules/manual { Step, prerequisites }
import ../rules/wording { fragment_name }
import ../workshop

// A lockout doesn't forbid the mark, since the glue may already be on the bone.
fn mark_glued(step: Step, shut_out: List<Id>) {
  names = shut_out.map(id => fragment_name(workshop.work, id)).join(" and ")
  is_sure = shut_out.is_empty()
    or await workshop.confirm(
      "This shuts out {names}",
      detail: "Your fitting notes say that you'd have to dissolve this join again to finish the bone.",
      accept: "It's glued anyway",
      is_destructive: true,
    )
  if is_sure { workshop.mark_glued(step) }
}

fn dissolve(step: Step, join: Join) {
  is_sure = await workshop.confirm(
    "Have you dissolved this join?",
    detail: "It holds {letters(step.added)} to {letters(step.base)}. Every other join stays glued.",
    accept: "It's dissolved",
  )
  if not is_sure { return }
  workshop.dissolve(join)
  if workshop.work.plan.glue.is_one_piece(step.fragments()) {
    toasts.show("A later join still holds those fragments together.")
  }
}

pub view GlueControls(at: Size, step: Step, shut_out: List<Id>) {
  live waits_for = prerequisites(workshop.steps, step).map(earlier => "{earlier + 1}")

  fn toggle() {
    if step.join is some(join) {
      await dissolve(step, join)
    } else {
      await mark_glued(step, shut_out)
    }
  }

  if not @waits_for.is_empty() {
    noun = if @waits_for.size == 1 { "step" } else { "steps" }
    <small class="muted waiting">"After {noun} {@waits_for.join(" and ")}"</small>
  } else if not step.breaks(workshop.work.notes).is_empty() {
    // It's one button for both jobs, so that it keeps the focus.
    verb = if step.join is none { "Mark glued" } else { "Dissolve" }
    <button
      class="small"
      class.ghost={step.join is not none}
      aria-label="{verb}: step {at + 1}"
      on.click={await toggle()}
    >
      <Icon name={if step.join is none { icons.droplet } else { icons.flask_conical }}/>{verb}
    </button>
  }
}
