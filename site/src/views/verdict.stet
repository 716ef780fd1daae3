// Sums up the plan in a line or two, and offers a hint or a whole order.
import icons { Icon }
import ../rules/advice { advise }
import ../rules/dead_ends { has_glue_in_the_way }
import ../rules/plan { Plan }
import ../rules/warnings { Warning }
import ../rules/wording
import ../workshop
import ./order_finder { FindOrderButton }
import ./places { Place }

live loose_count = workshop.work.plan.outline.loose_fragments().size
live glued_count = workshop.steps.count(step => step.join is not none)

// With no warnings, all that's in the outline can be glued. So only loose fragments can be stuck.
live is_dead_end =
  workshop.warnings.is_empty() and @loose_count > 0 and has_glue_in_the_way(workshop.work)

// `on.show` is given a place in the manual that the person wants to see.
pub view Verdict(on.show: Place) {
  var hint_for: Plan? = none
  live is_sound = workshop.warnings.is_empty() and not @is_dead_end

  // A hint is put away as soon as the plan changes, and doesn't come back if that's undone.
  task withdraw_hint {
    restart on workshop.work.plan

    @hint_for = none
  }

  <section class="verdict" class.sound={@is_sound} aria-label="Verdict" tabindex="-1">
    <Icon name={if @is_sound { icons.circle_check } else { icons.triangle_alert }}/>
    <div class="findings" role="status">
      for at, warning in workshop.warnings key at {
        <div class="finding">
          <Finding warning={warning} on.show={on.show(:step(warning.step))}/>
        </div>
      }
      if @is_dead_end {
        <div class="finding">
          <p>"The glue leaves no way to finish the bone."</p>
          <span class="reason">"Press Find an order to see what to dissolve."</span>
        </div>
      }
      if @is_sound { <p>{all_clear()}</p> }
    </div>
    <div class="helpers">
      if @hint_for != workshop.work.plan and (not @is_sound or @loose_count > 0) {
        <button class="small" on.click={@hint_for = workshop.work.plan}>
          <Icon name={icons.lightbulb}/>"Hint"
        </button>
      }
      <FindOrderButton/>
    </div>
    if @hint_for == workshop.work.plan { <Hint on.taken={@hint_for = none}/> }
  </section>
}

fn all_clear() -> Text {
  total = workshop.steps.size
  if total == 0 { return "There are no steps to check yet." }
  if @loose_count > 0 {
    return "The order works so far, with {@loose_count.with_noun("fragment", "fragments")} still on the tray."
  }

  if @glued_count < total {
    return "The order works. You've glued {@glued_count} of {total.with_noun("join", "joins")}."
  }

  dry = workshop.work.dry_breaks().map(wording.contact_name)
  if dry.is_empty() { return "Every join is glued. The bone is whole again." }
  "The bone is in one piece, but no glue is recorded along {dry.join(", ")}."
}

view Finding(warning: Warning, on.show) {
  step = workshop.steps.get(warning.step) else return

  <p>
    <button class="link" on.click={on.show()}>"Step {warning.step + 1}"</button>
    " {wording.complaint(workshop.work, step, warning.problem)}."
  </p>
  <span class="reason">
    if step.join is not none {
      "Dissolve the join, or correct the fitting notes."
    } else if warning.problem is :lockout(trap) {
      {wording.trap_rule(trap)}
    }
  </span>
}

view Hint(on.taken) {
  live found = advise(workshop.work.plan, workshop.work.notes)

  // This runs only as the hint appears, and not when a new note gives it a move to suggest.
  task take_focus {
    if @found is not none { Window.focus("follow-hint") }
  }

  fn follow() {
    move = @found else return
    on.taken()
    workshop.rearrange(:move(move.row, move.before))
  }

  <div class="suggestion">
    if @found is some(move) {
      <p id="suggestion">{wording.suggestion(workshop.work, move)}</p>
      <button
        id="follow-hint"
        class="small primary"
        aria-describedby="suggestion"
        on.click={follow()}
      >
        "Make this move"
      </button>
    } else {
      <p role="status">
        "There's no single move to suggest. It may take several, or a fitting note may be missing."
      </p>
    }
  </div>
}
