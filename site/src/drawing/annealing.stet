// Shakes the letters about, less and less, toward places where the noted contacts meet.
import random { Rng }
import ./geometry { Point, point }
import ./sketch { silhouette }
import ./spots { least_gap }

// A crack of this length is easy to see.
const clear_length = 24.0
const bone_area = 130_000.0
const midline = 153.0

// At first, a change that costs this much is kept about one time in three.
const first_heat = 0.12
const ruled_out = 1e9

const cell = 8
const columns = 125
const rows = 38

// Whether the middle of each small square of the drawing is on the bone.
const is_bone: List<Bool> = List.filled_by(columns * rows, at => {
  point(at % columns * cell + cell / 2, at / columns * cell + cell / 2).is_inside(silhouette)
})

// Two letters that should meet, as positions in a list of places.
pub data Link { one: Size, other: Size }

fn is_on_bone(at: Point) -> Bool {
  column = (at.x / F64(cell)).to_int_clamped(0, columns - 1)
  row = (at.y / F64(cell)).to_int_clamped(0, rows - 1)
  is_bone[row * columns + column]
}

// This is 0 for a crack that's easy to see, and 1 or more for none at all. It works out just that
// one crack, since drawing a whole sketch each time would be far too slow.
fn link_cost(places: [Point], link: Link) -> F64 {
  (one, other) = (places[link.one], places[link.other])
  along = other.minus(one).direction().quarter_turn()

  // The crack runs halfway between the two, for as far as no third letter is nearer.
  var start = -1000.0, end = 1000.0
  for at, third in places {
    if at == link.one or at == link.other { continue }
    (x, y) = (third.x - one.x, third.y - one.y)
    side = x * along.x + y * along.y
    reach = (x * (third.x - other.x) + y * (third.y - other.y)) / 2.0
    if side > 0.0 { end = min(end, reach / side) }
    if side < 0.0 { start = max(start, reach / side) }
    if side == 0.0 and reach < 0.0 { end = -1000.0 }
  }

  // A near miss costs less than a wide one, which leads the letters together.
  length = min(end - start, clear_length)
  missed = 1.0 + other.minus(one).length() / 200.0
  if length <= 0.0 { return missed + min(-length, 100.0) / 400.0 }
  middle = min(max(0.0, start + length / 2.0), end - length / 2.0)
  if not is_on_bone(one.toward(other, 0.5).plus(along.times(middle))) { return missed }
  0.6 * (1.0 - length / clear_length)
}

// Whether the crack is missing, or less than a third of a clear one.
pub fn is_faint(places: [Point], link: Link) -> Bool { link_cost(places, link) > 0.4 }

// Letters that huddle make slivers.
fn crowding(places: [Point]) -> F64 {
  roomy = 0.8 * bone_area / F64(places.size)
  var cost = 0.0
  for at, one in places {
    for other in places[..at] {
      (x, y) = (one.x - other.x, one.y - other.y)
      if x * x + y * y < least_gap * least_gap { return ruled_out }
      cost += 0.15 * max(0.0, 1.0 - (x * x + y * y) / roomy)
    }
  }

  cost
}

// It stops adding up once it's past `most`.
fn cost_of(places: [Point], links: [Link], most: F64 = ruled_out) -> F64 {
  var cost = crowding(places)
  for link in links {
    if cost > most { break }
    cost += link_cost(places, link)
  }

  cost
}

fn is_clear_of_edge(at: Point) -> Bool {
  [(-cell, 0), (cell, 0), (0, -cell), (0, cell)].all(((x, y)) => is_on_bone(at.plus(point(x, y))))
}

fn near(at: Point, reach: Int, edit rng: Rng) -> Point {
  at.plus(point(rng.between(-reach, reach), rng.between(-reach, reach)))
}

// Makes one change at random, and returns none if that takes a letter off the bone.
fn shaken(places: [Point], links: [Link], edit rng: Rng) -> List<Point>? {
  var moved: List<Point> = places
  link = links[rng.below(links.size)]
  (one, other) = if rng.chance(0.5) { (link.one, link.other) } else { (link.other, link.one) }
  third = rng.below(places.size)
  match rng.below(20) {
    // Turning one end over takes a twist out of the bone.
    0 => for edit place in moved {
      if (place.x > places[third].x) == (one < other) { place.y = 2.0 * midline - place.y }
    }
    1 => moved.swap(one, third)
    2 | 3 => moved.swap(one, other)
    4..=7 => moved[one] = near(places[other], 80, edit rng)
    8..=12 => moved[third] = near(places[third], 40, edit rng)
    else => moved[third] = near(places[third], 12, edit rng)
  }

  for at, place in moved {
    if place != places[at] and not is_clear_of_edge(place) { return none }
  }

  moved
}

// Returns the best places that it came upon. If it's gentle, it keeps only changes that help, and
// stops as soon as no crack is faint.
pub fn anneal(start: [Point], links: [Link], is_gentle: Bool, edit rng: Rng) -> List<Point> {
  // A round takes longer with more links, so there are fewer of them.
  rounds = min(1500 * start.size, 2_000_000 / (links.size + 20)) / if is_gentle { 4 } else { 1 }
  var places: List<Point> = start, cost = cost_of(start, links)
  var best = copy places, least = cost
  for round in 0..rounds {
    if is_gentle and not links.any(link => is_faint(places, link)) { break }
    tried = shaken(places, links, edit rng) else continue
    heat = if is_gentle { 0.0 } else { first_heat * (1.0 - F64(round) / F64(rounds)) }
    most = cost - heat * (1.0 - rng.float()).ln()
    tried_cost = cost_of(tried, links, most: most)
    if tried_cost >= most { continue }
    (places, cost) = (tried, tried_cost)
    if cost < least { (best, least) = (copy places, cost) }
  }

  best
}
