// Lays out an order that works, and stays as near to the present one as README.md says.
import ./bits { Bits, has, set_of, union, without }
import ./outline { GroupId, Mark, Outline, fragments_in, span_in }
import ./plan { Plan }
import ./puzzle { Puzzle }
import ./search { Division, Effort, Search }

// A piece, or a subassembly with all that's in it.
data Row { marks: List<Mark>, pieces: Bits }

// `named` has the present subassemblies and any new ones, so that no name or number is used twice.
type Layout { search: Search, named: Outline }

// The puzzle has to have a solution.
pub fn lay_out(current: Plan, puzzle: Puzzle, edit effort: Effort) -> Outline {
  (rows, placed) = (current.rows(), puzzle.to_place())
  var layout = Layout { search: Search(puzzle), named: current.outline }
  broken_up = layout.keep_subassemblies(rows, placed, edit effort)

  staying = rows.filter(row => row is :fragment(id) and not has(placed, id))
  moving = rows.filter(row => match row {
    :fragment(id) => has(placed, id)
    :start(group) | :end(group) => not broken_up.has(group)
    :tray => false
  })

  laid = layout.fill(rows_in(moving), edit effort) + [Mark.tray] + staying
  layout.named.lay_out(laid.flat_map(row => current.marks_in(row)))
  layout.named
}

// Keeps each subassembly that can be kept along with those before it, and returns the others.
fn Layout.keep_subassemblies(
  edit self,
  rows: [Mark],
  placed: Bits,
  edit effort: Effort,
) -> List<GroupId> {
  var broken_up = List<GroupId>()
  for row in rows {
    :start(group) = row else continue
    var stricter = copy @search.puzzle
    stricter.keep_together(set_of(fragments_in(span_in(rows, group))))
    if stricter == @search.puzzle { continue }
    var tried = Search(stricter)
    if tried.can_build(placed, edit effort) { @search = tried } else { broken_up.push(group) }
  }

  broken_up
}

fn rows_in(marks: [Mark]) -> List<Row> {
  var rows = List<Row>(), at = 0
  while at < marks.size {
    span: List<Mark> = if marks[at] is :start(group) { span_in(marks, group) } else { [marks[at]] }
    at += span.size
    rows.push(Row { pieces: set_of(fragments_in(span)), marks: span })
  }

  rows
}

// Orders rows that can be built into one piece, from the bottom up.
fn Layout.fill(edit self, rows: [Row], edit effort: Effort) -> List<Mark> {
  if rows.is_empty() { return [] }
  whole = union(rows.map(row => row.pieces))
  for at, row in reverse rows {
    added = @added_last(row, whole, edit effort) else continue
    (above, gained) = parted(rows[..at] + rows[at + 1..], added)
    top = @fill(above, edit effort)
    :start(group) = row.marks[0] else return top + row.marks
    inside = rows_in(row.marks[1..row.marks.size - 1]) + gained
    return top + [Mark.start(group)] + @fill(inside, edit effort) + [Mark.end(group)]
  }

  // No row can go last. Nor can any less than this, so the new subassembly can't be ungrouped.
  sides = @search.last_step(whole, Division { base: rows[0].pieces }, edit effort)
    else panic("these rows can be built")
  (above, inside) = parted(rows, sides.added)
  top = @fill(above, edit effort)
  group = @named.add_group(unused_name(@named))
  top + [Mark.start(group)] + @fill(inside, edit effort) + [Mark.end(group)]
}

// What the last step adds, if this row can go last. A subassembly brings any loose pieces that it
// can't do without.
fn Layout.added_last(edit self, row: Row, whole: Bits, edit effort: Effort) -> Bits? {
  if row.pieces == 0 or row.pieces == whole { return row.pieces }
  others = without(whole, row.pieces)
  base = if row.marks[0] is :start(_) { others & @search.puzzle.in_outline } else { others }
  found = @search.last_step(whole, Division { base, added: row.pieces }, edit effort)
  if found is some(sides) { sides.added } else if base == 0 { whole } else { none }
}

// The rows that aren't among these pieces, and then those that are.
fn parted(rows: [Row], pieces: Bits) -> (List<Row>, List<Row>) {
  (rows.filter(row => (row.pieces & pieces) == 0), rows.filter(row => (row.pieces & pieces) != 0))
}

fn unused_name(order: Outline) -> Text {
  names = order.groups().map(group => order.name_of(group))
  var number = 1
  while names.has("Subassembly {number}") { number += 1 }
  "Subassembly {number}"
}
