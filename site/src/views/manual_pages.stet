// The workshop manual, with a card for each step.
import icons { Icon }
import ../rules/fragment { letter }
import ../rules/manual { Step }
import ../rules/warnings { comes_too_late, shut_out_by }
import ../rules/wording
import ../workshop
import ./dry_breaks { DryBreaks }
import ./glue_controls { GlueControls }
import ./places { Place }
import ./step_diagram { StepDiagram }

pub view ManualPages() {
  if workshop.steps.is_empty() {
    <p class="empty">
      "Drag two pieces from the tray into the outline, and the first step appears here."
    </p>
  }
  <DryBreaks/>
  <ol class="steps">
    for at, step in workshop.steps key at { <StepCard at={at} step={step}/> }
  </ol>
}

view StepCard(at: Size, step: Step) {
  live warnings = workshop.warnings.filter(warning => warning.step == at)
  live problems = @warnings.map(warning => warning.problem)
  live shut_out = shut_out_by(@warnings).keys().sorted()

  <li
    id={Place.step(at).id()}
    class="step"
    class.warned={not @problems.is_empty()}
    class.glued={step.join is not none}
    tabindex="-1"
  >
    <header>
      <h3><span class="sr-only">"Step "</span>"{at + 1}"</h3>
      if step.join is not none {
        <span class="stamp"><Icon name={icons.check}/>"Glued"</span>
      }
      <span class="section">{wording.section(workshop.work, step)}</span>
    </header>
    <StepDiagram step={step} shut_out={@shut_out}/>
    <p class="instruction">{wording.instruction(workshop.work, workshop.steps, step)}</p>
    for number, problem in @problems key number {
      <p class="problem">
        <Icon name={icons.triangle_alert}/>
        <span>
          <strong>"This step {wording.complaint(workshop.work, step, problem)}. "</strong>
          {wording.explanation(step, problem)}
        </span>
      </p>
    }
    if step.join is none { <Latecomers step={step}/> }
    <footer>
      breaks = wording.break_names(step.breaks(workshop.work.notes))
      <small class="breaks">
        if not breaks.is_empty() { "Along {breaks}" }
      </small>
      <GlueControls at={at} step={step} shut_out={@shut_out}/>
    </footer>
  </li>
}

view Latecomers(step: Step) {
  for at, warning in workshop.warnings key at {
    if warning.problem is :lockout(trap) and comes_too_late(step, trap) {
      <p class="too-late">
        "{letter(trap.piece)} won't go in here, because of step {warning.step + 1}."
      </p>
    }
  }
}
