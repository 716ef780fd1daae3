// A dry run of the manual, in which the fragments lie spread out and close up step by step.
import ../rules/fragment { Id }
import ../rules/manual { Step }
import ../rules/warnings { Warning }
import ./geometry { Point }
import ./sketch { Sketch }

const middle_of_bone = Point { x: 500.0, y: 150.0 }

// A dry run can't get past a step that goes wrong, unless that's already glued.
pub fn last_stage(steps: [Step], warnings: [Warning]) -> Int {
  stop = warnings.first_where(warning => steps[warning.step].join is none) else return steps.size
  stop.step + 1
}

// The first `stage` steps, and any later ones that have really been glued.
pub fn steps_done(steps: [Step], stage: Int) -> List<Step> {
  steps[..stage] + steps[stage..].filter(step => step.join is not none)
}

// How far a fragment lies from its place in the whole bone. Those that are joined get the same.
pub fn offset(drawing: Sketch, done: [Step], id: Id) -> Point {
  together: List<Id> = if done.last_where(step => step.has(id)) is some(step) {
    step.fragments()
  } else {
    [id]
  }

  middle = drawing.middle(together)
  outward = middle.minus(middle_of_bone)
  Point { x: outward.x * 0.17, y: outward.y * 0.36 }
}
