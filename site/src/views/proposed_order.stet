// The outline that she would get by accepting an order, beside what that would change.
import extra/tree_view
import ../rules/bench { Bench }
import ../rules/manual { steps_of }
import ../rules/outline { Outline }
import ../rules/wording
import ./outline_panel { PieceName }
import ./outline_tree { find_row, tree_of }

fn with_order(take work: Bench, order: Outline) -> Bench {
  work.rearrange(:adopt(order))
  work
}

pub view ProposedOrder(work: Bench, order: Outline) {
  live proposed = with_order(work, order)
  live rows = @proposed.plan.rows()
  live content = tree_of(@proposed)
  live tree = tree_view.tree(@content)

  <div class="proposal">
    <div class="changes">
      <p>"It has {steps_of(@proposed.plan).size.with_noun("step", "steps")} and no warnings."</p>
      for line in wording.changes(work, @proposed) { <p>{line}</p> }
      <p class="hint">"Nothing changes until you accept, and Undo takes it back."</p>
    </div>
    <tree_view.Rows tree={@tree} label="Proposed outline" class="proposed-rows">
      view row(it) {
        <tree_view.TreeRow tree={@tree} row={it}>
          <span class="proposed-row">
            match find_row(@rows, it.id) {
              some(:fragment(id)) => <PieceName id={id} label={it.label}/>
              else => <strong class="name">{it.label}</strong>
            }
          </span>
        </tree_view.TreeRow>
      }
    </tree_view.Rows>
  </div>
}
