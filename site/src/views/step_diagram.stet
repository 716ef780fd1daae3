// A step's exploded diagram.
import ../drawing/explosion { explode }
import ../drawing/geometry { path_through }
import ../rules/fragment { Id, letters }
import ../rules/glue { Bond }
import ../rules/manual { Step }
import ../workshop
import ./shard { Shard }

pub view StepDiagram(step: Step, shut_out: [Id]) {
  live breaks = step.breaks(workshop.work.notes)
  live layout = explode(workshop.drawing, step, @breaks, shut_out)

  (frame, shift, scale) = (@layout.frame, @layout.shift, @layout.scale)

  <svg
    class="diagram"
    viewBox="{frame.left} {frame.top} {frame.width} {frame.height}"
    role="img"
    aria-label="{letters(@layout.added)} coming up to {letters(@layout.base)}"
  >
    <g class="shut-out" transform="translate({shift.x / 2.0} {shift.y / 2.0})">
      for id in shut_out { <Shard id={id} scale={scale}/> }
    </g>
    <g class="base">
      for id in @layout.base { <Shard id={id} scale={scale}/> }
      <GlueLines breaks={@breaks}/>
    </g>
    <g class="added" transform="translate({shift.x} {shift.y})">
      for id in @layout.added { <Shard id={id} scale={scale}/> }
      <GlueLines breaks={@breaks}/>
    </g>
    <path class="arrow" d={@layout.arrow}/>
  </svg>
}

pub view GlueLines(breaks: [Bond]) {
  for at, bond in breaks key at {
    crack = workshop.drawing.crack(bond.base, bond.added)
    if not crack.is_empty() { <path class="glue-line" d={path_through(crack)}/> }
  }
}
