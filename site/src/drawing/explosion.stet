// Lays out a step's exploded diagram.
import ../rules/fragment { Id }
import ../rules/glue { Bond }
import ../rules/manual { Step }
import ./geometry { Frame, Point, frame_around, path_through }
import ./sketch { Sketch }

const frame_shape = 1.9

pub data Explosion {
  // How far the added piece is pulled back from its place.
  shift: Point,
  frame: Frame,
  // What to scale letters by, so that they look about the same size in every diagram.
  scale: F64,
  arrow: Text,
}

// `shut_out` has the fragments to leave room for, which aren't part of the step.
pub fn explode(drawing: Sketch, step: Step, breaks: [Bond], shut_out: [Id]) -> Explosion {
  from = drawing.middle(if breaks.is_empty() { step.base } else { breaks.map(bond => bond.base) })
  to = drawing.middle(if breaks.is_empty() { step.added } else { breaks.map(bond => bond.added) })
  closed = frame_around(borders(drawing, step.fragments()), frame_shape)
  shift = to.minus(from).direction().times(28.0 + closed.width / 12.0)

  pulled = borders(drawing, step.added).map(at => at.plus(shift))
  frame = frame_around(borders(drawing, step.base + shut_out) + pulled, frame_shape)

  seam = breaks.flat_map(bond => drawing.crack(bond.base, bond.added))
  meeting = if seam.is_empty() { from.toward(to, 0.5) } else { geometry.middle_of(seam) }
  arrow = arrow_between(meeting.plus(shift.times(0.78)), meeting.plus(shift.times(0.22)))
  Explosion { shift, frame, scale: min(frame.width / 290.0, 2.6), arrow }
}

fn borders(drawing: Sketch, ids: [Id]) -> List<Point> {
  ids.flat_map(id => drawing.shapes[id].border)
}

fn arrow_between(tail: Point, tip: Point) -> Text {
  neck = tip.toward(tail, 0.35)
  wing = neck.minus(tip).quarter_turn().times(0.7)
  path_through([tail, tip]) + path_through([neck.plus(wing), tip, neck.minus(wing)])
}
