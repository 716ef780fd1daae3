// Breaks a drawing of a femur into fragments. Each one gets the part of the bone that's nearest to
// its spot. This is only a picture, and no warning depends on it.
import ../rules/fragment { Fragment, Id, Spot }
import ../rules/notes { Contact }
import ./geometry { Point, edges_of, path_through, point, rounded }

const femur_corners = [
  (38, 85), (40, 38), (80, 8), (130, 18), (152, 55), (175, 84), (215, 94), (245, 74), (272, 80),
  (292, 100), (400, 103), (550, 100), (680, 96), (770, 88), (830, 62), (880, 34), (942, 38),
  (974, 80), (964, 125), (938, 150), (964, 178), (976, 222), (946, 266), (884, 270), (830, 240),
  (770, 214), (680, 207), (550, 210), (400, 209), (280, 214), (210, 232), (150, 258), (95, 254),
  (60, 216), (68, 178), (102, 157), (94, 132), (58, 120),
]

pub const silhouette: List<Point> = rounded(rounded(femur_corners.map(((x, y)) => point(x, y))))

const zigzag_length = 11.0
const zigzag_depth = 4.5

pub data Crack { neighbor: Id, points: List<Point> }
pub data Shape { center: Point, border: List<Point>, path: Text, cracks: List<Crack> }
pub data Sketch { shapes: Map<Id, Shape> }

// The edge that starts at this corner is shared with `neighbor`, or else is the bone's surface.
data Corner { at: Point, neighbor: Id? = none }

pub fn center_of(spot: Spot) -> Point { point(spot.x, spot.y) }

pub fn Sketch.new(fragments: Map<Id, Fragment>) -> Sketch {
  centers = Map.of(fragments.keys(), id => (id, center_of(fragments[id].spot)))
  Sketch { shapes: Map.of(fragments.keys(), id => (id, shape_of(id, centers))) }
}

pub fn Sketch.middle(self, ids: [Id]) -> Point {
  geometry.middle_of(ids.map(id => @shapes[id].center))
}

// The line between two fragments, which is empty if they don't meet in the drawing.
pub fn Sketch.crack(self, id: Id, neighbor: Id) -> List<Point> {
  found = @shapes[id].cracks.first_where(crack => crack.neighbor == neighbor) else return []
  found.points
}

// The contacts that have no crack to draw, whichever of the two fragments is added to the other.
pub fn Sketch.unmet(self, contacts: [Contact]) -> List<Contact> {
  contacts.filter(contact => {
    @crack(contact.first, contact.second).is_empty()
      or @crack(contact.second, contact.first).is_empty()
  })
}

fn shape_of(id: Id, centers: Map<Id, Point>) -> Shape {
  var corners = silhouette.map(at => Corner { at })
  for other, center in centers {
    if other != id { corners = nearer_part(corners, centers[id], other, center) }
  }

  var border = List<Point>(), cracks = List<Crack>()
  for (from, to) in edges_of(corners) {
    border.push(from.at)
    neighbor = from.neighbor else continue
    bends = zigzag(from.at, to.at, centers[min(id, neighbor)], centers[max(id, neighbor)])
    border.extend(bends)
    cracks.push(Crack { neighbor, points: [from.at] + bends + [to.at] })
  }

  Shape { center: centers[id], path: path_through(border) + "Z", border, cracks }
}

// Cuts a polygon along the line halfway between two centers, and keeps the side that has `own`.
fn nearer_part(corners: [Corner], own: Point, neighbor: Id, theirs: Point) -> List<Corner> {
  (halfway, outward) = (own.toward(theirs, 0.5), theirs.minus(own))
  var kept = List<Corner>()
  for (from, to) in edges_of(corners) {
    (start, end) = (from.at.minus(halfway).dot(outward), to.at.minus(halfway).dot(outward))
    if start <= 0.0 { kept.push(from) }
    if (start <= 0.0) != (end <= 0.0) {
      at = from.at.toward(to.at, start / (start - end))
      kept.push(Corner { at, neighbor: if start <= 0.0 { neighbor } else { from.neighbor } })
    }
  }

  kept
}

// The bends of a crack. They're measured from the two centers, so both of its sides get the same.
fn zigzag(from: Point, to: Point, one: Point, other: Point) -> List<Point> {
  (halfway, across) = (one.toward(other, 0.5), other.minus(one).direction())
  along = across.quarter_turn()
  (start, end) = (from.minus(halfway).dot(along), to.minus(halfway).dot(along))

  var bends = List<Point>()
  for number in -40..=40 {
    distance = F64(number) * zigzag_length
    room = min(distance - min(start, end), max(start, end) - distance)
    if room <= 0.0 { continue }
    wobble = (F64(number) * 2.4 + F64(number * number) * 0.7 + halfway.x / 20.0).sin()
    depth = wobble * min(zigzag_depth, room / 3.0)
    bends.push(halfway.plus(along.times(distance)).plus(across.times(depth)))
  }

  if start < end { bends } else { bends.reversed() }
}
