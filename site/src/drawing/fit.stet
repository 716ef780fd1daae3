// Moves the letters so that fragments noted as touching meet in the sketch, as far as it can.
import random
import ../rules/bench { Bench }
import ../rules/fragment { Fragment, Id, Spot }
import ./annealing { Link, anneal, is_faint }
import ./geometry { Point, point }
import ./sketch { Sketch, center_of }
import ./spots { free_spot }

const fresh_starts = 4

fn unmet_count(work: Bench) -> Size { Sketch(work.fragments).unmet(work.notes.contacts).size }

spec fn differs_only_in_spots(now: Bench, was: Bench) -> Bool {
  identical(now.plan, was.plan)
    and identical(now.notes, was.notes)
    and now.title == was.title
    and every id: Id { now.fragments.get(id)?.name == was.fragments.get(id)?.name }
}

pub fn fitted(work: Bench) -> Bench {
  claim unmet_count(result) <= unmet_count(work)
  claim differs_only_in_spots(result, work)

  links = links_of(work)
  var best = copy work, rng = random.new(1)
  for start in starts_for(work) {
    if flaws(best) == (0, 0) { break }
    tried = with_places(work, anneal(start.places, links, start.is_gentle, edit rng))
    if can_be_dragged(tried) and flaws(tried) < flaws(best) { best = tried }
  }

  best
}

data Start { places: List<Point>, is_gentle: Bool }

// Her own sketch comes first if it's mostly right. Mending one that isn't would fold the bone back
// on itself, so that it shows breaks which the notes don't have.
fn starts_for(work: Bench) -> List<Start> {
  (present, links) = (places_of(work), links_of(work))
  var starts = List<Start>()
  if unmet_count(work) * 3 <= links.size { starts.push(Start { places: present, is_gentle: true }) }
  starts.push(Start { places: strung_out(present, links, 0, 0), is_gentle: true })
  starts + List.filled_by(fresh_starts, turn => {
    Start { places: strung_out(present, links, turn, 25), is_gentle: false }
  })
}

// The contacts that don't meet matter most, and then those that hardly do.
fn flaws(work: Bench) -> (Size, Size) {
  places = places_of(work)
  (unmet_count(work), links_of(work).count(link => is_faint(places, link)))
}

// Each letter is on the bone and clear of the others, as if she had dragged it there.
fn can_be_dragged(work: Bench) -> Bool {
  work.fragments.all((id, known) => {
    free_spot(known.spot.x, known.spot.y, id, work.fragments) is not none
  })
}

fn places_of(work: Bench) -> List<Point> {
  work.ids().map(id => center_of(work.fragments[id].spot))
}

fn links_of(work: Bench) -> List<Link> {
  ids = work.ids()
  work.notes.contacts.map(contact => Link {
    one: ids.count(id => id < contact.first),
    other: ids.count(id => id < contact.second),
  })
}

fn with_places(work: Bench, places: [Point]) -> Bench {
  claim differs_only_in_spots(result, work)

  var moved = copy work
  for at, id in work.ids() {
    spot = Spot { x: places[at].x.to_int_clamped(0, 1000), y: places[at].y.to_int_clamped(0, 300) }
    moved.set_fragment(id, Fragment { name: moved.fragments[id].name, spot })
  }

  moved
}

// Lays the letters in a zigzag down the bone, with linked ones near each other. Each linked set
// runs from one of its ends to the other, and `turn` varies where the search for that end begins.
fn strung_out(present: [Point], links: [Link], turn: Size, swing: Int) -> List<Point> {
  count = present.size
  var order = List<Size>()
  for offset in 0..count {
    first = (turn * count / fresh_starts + offset) % count
    if order.has(first) { continue }
    linked = spread_from(first, links)
    line = spread_from(linked[linked.size - 1], links)

    // Whichever end she has nearer the hip stays there.
    order += if present[line[0]].x < present[line[line.size - 1]].x {
      line
    } else {
      line.reversed()
    }
  }

  var places = List.filled(count, Point {})
  for rank, at in order {
    places[at] = point(
      125 + 790 * (2 * rank + 1) / (2 * count),
      if rank % 2 == 0 { 155 - swing } else { 155 + swing },
    )
  }

  places
}

// All the letters that are linked to this one, from the nearest to the farthest.
fn spread_from(first: Size, links: [Link]) -> List<Size> {
  var found: List<Size> = [first], done = 0
  while done < found.size {
    for link in links {
      if link.one == found[done] and not found.has(link.other) { found.push(link.other) }
      if link.other == found[done] and not found.has(link.one) { found.push(link.one) }
    }

    done += 1
  }

  found
}
