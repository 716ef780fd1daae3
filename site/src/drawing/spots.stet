// Where a fragment's letter may go on the drawing. These rules give every fragment some bone.
import ../rules/fragment { Fragment, Id, Spot }
import ./geometry { Point }
import ./sketch { center_of, silhouette }

pub const least_gap = 30.0

// How far a point is from the nearest letter but this one.
fn room_at(place: Point, id: Id, fragments: Map<Id, Fragment>) -> F64 {
  others = fragments.keys().filter(other => other != id)
  others.map(other => center_of(fragments[other].spot).minus(place).length()).min() else 1000.0
}

// Returns none if that's off the bone, or too near another letter.
pub fn free_spot(x: Int, y: Int, id: Id, fragments: Map<Id, Fragment>) -> Spot? {
  place = geometry.point(x, y)
  if not place.is_inside(silhouette) or room_at(place, id, fragments) < least_gap { return none }
  Spot { x, y }
}

// Picks a spot for a new fragment, from a zigzag down the middle of the bone.
pub fn roomiest_spot(id: Id, fragments: Map<Id, Fragment>) -> Spot {
  spots =
    List.filled_by(80, at => Spot { x: 125 + at * 10, y: if at % 2 == 0 { 125 } else { 185 } })
  spots.max_by(spot => room_at(center_of(spot), id, fragments)) else panic("there are 80")
}
