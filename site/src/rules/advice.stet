// Looks for one move that makes a plan better.
import ./fragment { Id }
import ./manual { steps_of }
import ./notes { Notes }
import ./outline { Mark }
import ./plan { Plan }
import ./warnings { warnings_of }

pub data Advice { row: Mark, before: Mark }

// A plan is better if it has fewer warnings, or else fewer fragments on the tray.
fn trouble(current: Plan, notes: Notes) -> (Int, Int) {
  (warnings_of(current, notes).size, current.outline.loose_fragments().size)
}

// The fragments that the first warning is about, with the likeliest to be misplaced first. If no
// move can lift a warning, they're the loose ones.
fn suspects(current: Plan, notes: Notes) -> List<Id> {
  steps = steps_of(current)
  open = warnings_of(current, notes).first_where(warning => steps[warning.step].join is none)
  first = open else return current.outline.loose_fragments()
  match first.problem {
    :lockout(trap) => trap.fragments()[..]
    :no_shared_break => steps[first.step].added + steps[first.step].base
  }
}

// Whether the fragment is in this row's piece or subassembly.
fn row_contains(current: Plan, row: Mark, member: Id) -> Bool {
  match row {
    :fragment(id) => current.piece(id).has(member)
    :start(group) => current.outline.contents(group).has(member)
    :end(_) | :tray => false
  }
}

// Finds a move that helps, if there is one. It never sends a piece to the tray.
pub fn advise(current: Plan, notes: Notes) -> Advice? {
  likely = suspects(current, notes)
  if best_move(current, notes, likely) is some(found) { return found }
  best_move(current, notes, current.outline.fragments().filter(id => not likely.has(id)))
}

// Of the moves of `wanted` that help most, this picks the shortest one of the first that's listed.
fn best_move(current: Plan, notes: Notes, wanted: [Id]) -> Advice? {
  rows = current.rows()
  var best: Advice? = none
  var to_beat = (trouble(current, notes), 0, 0)
  for from, row in rows {
    rank = wanted.find_where(id => row_contains(current, row, id)) else continue
    for to, before in rows {
      var tried = copy current
      tried.move(row, before)
      score = (trouble(tried, notes), Int(rank), (from - to).abs())
      if score < to_beat {
        best = Advice { row, before }
        to_beat = score
      }

      if before == :tray { break }
    }
  }

  best
}
