// Lays out a step's exploded diagram.
import ../rules/fragment { Id }
import ../rules/glue { Bond }
import ../rules/manual { Step }
import ./geometry { Frame, Point, frame_around, path_through }
import ./sketch { Sketch }

const frame_shape = 1.9
const most_shown_whole = 12

pub data Explosion {
  // The fragments to draw. For a large step, they're just those along its breaks.
  base: List<Id>,
  added: List<Id>,
  // How far the added piece is pulled back from its place.
  shift: Point,
  frame: Frame,
  // What to scale letters by, so that they look about the same size in every diagram.
  scale: F64,
  arrow: Text,
}

// `shut_out` has the fragments to leave room for, which aren't part of the step.
pub fn explode(drawing: Sketch, step: Step, breaks: [Bond], shut_out: [Id]) -> Explosion {
  is_close_up = step.fragments().size > most_shown_whole and not breaks.is_empty()
  base = step.base.filter(id => not is_close_up or breaks.any(bond => bond.base == id))
  added = step.added.filter(id => not is_close_up or breaks.any(bond => bond.added == id))

  from = drawing.middle(if breaks.is_empty() { base } else { breaks.map(bond => bond.base) })
  to = drawing.middle(if breaks.is_empty() { added } else { breaks.map(bond => bond.added) })
  closed = frame_around(borders(drawing, base + added), frame_shape)
  outward = to.minus(from).direction()
  gap = outward.times(28.0 + closed.width / 12.0)

  seam = breaks.flat_map(bond => drawing.crack(bond.base, bond.added))
  var meeting = if seam.is_empty() { from.toward(to, 0.5) } else { geometry.middle_of(seam) }
  var shift = gap

  // Fragments that touch can be far apart in the sketch, so a close-up draws them together, unless
  // it has to show what's shut out between them.
  if is_close_up and seam.is_empty() and shut_out.is_empty() {
    base_edge = reach(drawing, base, outward)
    added_edge = -reach(drawing, added, outward.times(-1.0))
    meeting = from.plus(outward.times(base_edge - from.dot(outward)))
    shift = gap.plus(outward.times(base_edge - added_edge))
  }

  pulled = borders(drawing, added).map(at => at.plus(shift))
  frame = frame_around(borders(drawing, base + shut_out) + pulled, frame_shape)
  arrow = arrow_between(meeting.plus(gap.times(0.78)), meeting.plus(gap.times(0.22)))
  Explosion { base, added, shift, frame, scale: min(frame.width / 290.0, 2.6), arrow }
}

// How far these fragments go in one direction.
fn reach(drawing: Sketch, ids: [Id], direction: Point) -> F64 {
  borders(drawing, ids).map(at => at.dot(direction)).max() else panic("a side has some bone")
}

fn borders(drawing: Sketch, ids: [Id]) -> List<Point> {
  ids.flat_map(id => drawing.shapes[id].border)
}

fn arrow_between(tail: Point, tip: Point) -> Text {
  neck = tip.toward(tail, 0.35)
  wing = neck.minus(tip).quarter_turn().times(0.7)
  path_through([tail, tip]) + path_through([neck.plus(wing), tip, neck.minus(wing)])
}
