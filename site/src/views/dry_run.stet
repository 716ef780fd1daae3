// The whole specimen on its felt mat, where the manual can be played through without any glue.
import icons { Icon }
import ../drawing/rehearsal { last_stage, offset, steps_done }
import ../rules/fragment { Id }
import ../rules/wording
import ../workshop
import ./shard { Shard }
import ./step_diagram { GlueLines }

const time_per_step = 1100ms

var wanted_stage = 0

live end = last_stage(workshop.steps, workshop.warnings)
live stage = min(@wanted_stage, @end)
live done = steps_done(workshop.steps, @stage)
live glued_breaks = workshop.work.plan.glue.bonds()

action play() {
  restart if running

  if @stage == @end {
    @wanted_stage = 0
    await sleep(time_per_step)
  }

  loop {
    @wanted_stage = @stage + 1
    if @stage == @end { return }
    await sleep(time_per_step)
  }
}

fn go_to(wanted: Int) {
  play.stop()
  @wanted_stage = min(wanted, @end)
}

pub fn rewind() { go_to(0) }

fn caption() -> Text {
  if @end == 0 { return "A dry run needs at least one step." }
  if @stage == 0 and @done.size == workshop.steps.size { return "Amber lines are glued joins." }
  if @stage == 0 {
    return "Try it without glue. Red is shut out, and dashed is on the tray."
  }

  step = workshop.steps[@stage - 1]
  if workshop.warnings.first_where(found => found.step == @stage - 1) is some(warning) {
    return "Stop! Step {@stage} {wording.complaint(workshop.work, step, warning.problem)}."
  }

  "{@stage}. {wording.instruction(workshop.work, workshop.steps, step)}"
}

pub view DryRun() {
  <figure class="mat dark dry-run">
    <svg
      viewBox="-120 -38 1260 348"
      role="img"
      aria-label="The bone after {@stage.with_noun("step", "steps")} of a dry run"
    >
      for id in workshop.work.ids() { <LaidOut id={id}/> }
    </svg>
    <figcaption>
      <button
        class="small"
        disabled={@end == 0}
        on.click={if play.running { play.stop() } else { play() }}
      >
        <Icon name={if play.running { icons.pause } else { icons.play }}/>
        if play.running { "Pause" } else { "Dry run" }
      </button>
      <input
        type="range"
        aria-label="Steps tried"
        min="0"
        max={workshop.steps.size}
        value={@stage}
        on.input={go_to(value)}
      />
      <span class="caption">{caption()}</span>
    </figcaption>
  </figure>
}

view LaidOut(id: Id) {
  if not workshop.work.fragments.has(id) { return }

  shift = offset(workshop.drawing, @done, id)

  <g
    class="laid-out"
    class.loose={workshop.work.plan.outline.loose_fragments().has(id)}
    class.added={@stage > 0 and workshop.steps[@stage - 1].added.has(id)}
    class.shut-out={workshop.shut_out.has(id)}
    style.translate="{shift.x}px {shift.y}px"
  >
    <Shard id={id} scale={1.55}/>
    <GlueLines breaks={@glued_breaks.filter(bond => max(bond.base, bond.added) == id)}/>
  </g>
}
