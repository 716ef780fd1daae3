// All that can be done to a row of the outline, without dragging.
import extra/tree_view/movable { move_by }
import extra/viewers/trees
import widgets/floating { Anchor }
import widgets/menus { ContextMenu, MenuItem }
import ../rules/outline { GroupId, Mark }
import ../workshop { rearrange }
import ./name_dialog { NameDialog }
import ./outline_tree { rearrangement_for, row_id }

// A subassembly that's waiting for its name.
type Naming = around(Mark) | existing(GroupId)

var naming: Naming? = none

table Nudge | label: Str                        | step: movable.Step {
  up        | "Move up"                         | :up
  down      | "Move down"                       | :down
  inward    | "Move into the subassembly above" | :inward
  outward   | "Move out of its subassembly"     | :outward
}

pub view RowMenu(content: trees.Tree, row: Mark, depth: Size, anchor: Anchor, on.close) {
  live is_loose = row is :fragment(id) and workshop.work.plan.outline.loose_fragments().has(id)

  <ContextMenu anchor={anchor} popup_label="Arrange" on.close={on.close()}>
    for nudge in Nudge.all {
      if nudge == :outward and depth < 2 { continue }
      move = move_by(content, row_id(row), nudge.step) else continue
      change = rearrangement_for(workshop.work.plan.rows(), move) else continue
      <MenuItem on.click={rearrange(change)}>{nudge.label}</MenuItem>
    }
    if @is_loose {
      <MenuItem on.click={rearrange(:move(row, :tray))}>"Add to the outline"</MenuItem>
    } else if row is :fragment(_) {
      <MenuItem on.click={rearrange(:move(row, none))}>"Put on the tray"</MenuItem>
    }
    <MenuItem on.click={@naming = :around(row)}>"Put in a new subassembly…"</MenuItem>
    if row is :start(group) {
      <MenuItem on.click={@naming = :existing(group)}>"Rename…"</MenuItem>
      <MenuItem on.click={rearrange(:ungroup(group))}>"Ungroup"</MenuItem>
    }
  </ContextMenu>
}

pub view SubassemblyNamer() {
  fn finish(name: Text) {
    named = @naming else return
    rearrange(match named {
      :around(row) => :wrap(row, name)
      :existing(group) => :rename(group, name)
    })
  }

  match @naming {
    some(:existing(group)) => <NameDialog
      title="Rename the subassembly"
      current={workshop.work.plan.outline.name_of(group)}
      accept="Rename"
      on.name={finish(value)}
      on.close={@naming = none}
    />
    some(:around(_)) => <NameDialog
      title="Name the subassembly"
      current=""
      accept="Add"
      on.name={finish(value)}
      on.close={@naming = none}
    />
    none => {}
  }
}
