// Marks a step or a dry break as glued, and records that its join has been dissolved.
import icons { Icon }
import widgets/toasts
import ../rules/fragment { Id, letters }
import ../rules/glue { Join }
import ../rules/manual { Step, prerequisites }
import ../rules/notes { Contact }
import ../rules/wording { contact_name, fragment_name }
import ../workshop

// Nothing forbids the mark, since the glue may already be on the bone.
fn mark_glued(step: Step, shut_out: List<Id>) {
  is_sure = if not shut_out.is_empty() {
    names = shut_out.map(id => fragment_name(workshop.work, id)).join(" and ")
    await is_glued_anyway("This shuts out {names}")
  } else if workshop.loses_last_order(step) {
    await is_glued_anyway("This glue leaves no way to finish")
  } else {
    true
  }

  if is_sure { workshop.mark_glued(step) }
}

fn is_glued_anyway(warning: Text) -> Bool {
  await workshop.confirm(
    warning,
    detail: "Your fitting notes say that you'd have to dissolve this join again to finish the bone.",
    accept: "It's glued anyway",
    is_destructive: true,
  )
}

// Returns whether she said that it's dissolved.
fn dissolve(join: Join, base: List<Id>, added: List<Id>) -> Bool {
  is_sure = await workshop.confirm(
    "Have you dissolved this join?",
    detail: "It holds {letters(added)} to {letters(base)}. Every other join stays glued.",
    accept: "It's dissolved",
  )
  if is_sure { workshop.dissolve(join) }
  is_sure
}

fn dissolve_step(step: Step, join: Join) {
  is_dissolved = await dissolve(join, step.base, step.added)
  if is_dissolved and workshop.work.plan.glue.is_one_piece(step.fragments()) {
    toasts.show("A later join still holds those fragments together.")
  }
}

pub view GlueControls(at: Size, step: Step, shut_out: List<Id>) {
  live waits_for = prerequisites(workshop.steps, step).map(earlier => "{earlier + 1}")

  fn toggle() {
    if step.join is some(join) {
      await dissolve_step(step, join)
    } else {
      await mark_glued(step, shut_out)
    }
  }

  if not @waits_for.is_empty() {
    noun = if @waits_for.size == 1 { "step" } else { "steps" }
    <small class="muted waiting">"After {noun} {@waits_for.join(" and ")}"</small>
  } else if not step.breaks(workshop.work.notes).is_empty() {
    // It's one button for both jobs, so that it keeps the focus.
    verb = if step.join is none { "Mark glued" } else { "Dissolve" }
    <button
      class="small"
      class.ghost={step.join is not none}
      aria-label="{verb}: step {at + 1}"
      on.click={await toggle()}
    >
      <Icon name={if step.join is none { icons.droplet } else { icons.flask_conical }}/>{verb}
    </button>
  }
}

pub view GlueBreakButton(contact: Contact) {
  <button
    class="small"
    aria-label="Mark glued: {contact_name(contact)}"
    on.click={workshop.glue_dry_break(contact)}
  >
    <Icon name={icons.droplet}/>"Mark glued"
  </button>
}

pub view DissolveBreakButton(join: Join) {
  (base, added) = join.sides()

  <button
    class="small ghost"
    aria-label="Dissolve: {contact_name(join.contact())}"
    on.click={_ = await dissolve(join, base, added)}
  >
    <Icon name={icons.flask_conical}/>"Dissolve"
  </button>
}
