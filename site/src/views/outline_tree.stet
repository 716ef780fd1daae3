// Translates between a plan's rows and the tree view, which goes by text ids and parents.
import extra/tree_view/movable { Move }
import extra/viewers/trees
import ../rules/bench { Bench, Rearrangement }
import ../rules/fragment { letter }
import ../rules/outline { Mark }
import ../rules/wording { row_name }

// The outline hangs from a row of its own, so there's somewhere to drop a piece when it's empty.
pub const whole_bone = "bone"

pub fn row_id(row: Mark) -> Text {
  match row {
    :fragment(id) => letter(id)
    :start(group) | :end(group) => "group-{group}"
    :tray => "tray"
  }
}

pub fn find_row(rows: [Mark], id: Str) -> Mark? { rows.first_where(row => row_id(row) == id) }

pub fn tree_of(work: Bench) -> trees.Tree {
  root = trees.Item { id: whole_bone, label: "Whole bone", is_branch: true, starts_open: true }
  var records: List<(trees.Item, Text?)> = [(root, none)]
  var parents: List<Text> = [whole_bone]
  for row in work.plan.rows() {
    if row is :end(_) | :tray { _ = parents.pop() }
    if row is :end(_) { continue }
    is_branch = row is not :fragment(_)
    item = trees.Item { id: row_id(row), label: row_name(work, row), is_branch, starts_open: true }
    records.push((item, parents.last()))
    if is_branch { parents.push(row_id(row)) }
  }

  trees.from_records(records, record => record.0, record => record.1)
}

// Returns none for the two top rows, which stay where they are.
pub fn rearrangement_for(rows: [Mark], move: Move) -> Rearrangement? {
  row = try find_row(rows, move.id)
  if row == :tray { return none }
  if move.before is some(id) {
    return :move(row, if id == whole_bone { rows.first() } else { find_row(rows, id) })
  }

  if move.parent == whole_bone { return :move(row, :tray) }
  if move.parent is some(id) and find_row(rows, id) is some(:start(group)) {
    return :move(row, :end(group))
  }

  :move(row, none)
}
