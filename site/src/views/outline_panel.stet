// The outline and the loose tray, as one tree whose rows can be dragged.
import icons { Icon }
import extra/tree_view
import extra/tree_view/movable { Movable, Move }
import widgets/floating { Anchor }
import ../rules/fragment { Id, letter }
import ../workshop
import ./new_subassembly { NewSubassembly }
import ./outline_tree { find_row, rearrangement_for, tree_of }
import ./row_menu { RowMenu, SubassemblyNamer }
import ./shard { Thumbnail }

live rows = workshop.work.plan.rows()
live content = tree_of(workshop.work)

fn apply(move: Move) {
  if rearrangement_for(@rows, move) is some(change) { workshop.rearrange(change) }
}

// A row that's dropped beside the two top rows goes to the nearest place inside them. But the tree
// reports the same move for Alt+Shift+Left on a row that has no subassembly to leave. It passes on
// the key only afterward, so this waits for long enough to be stopped by one.
action drop_beside_top_rows(move: Move) {
  restart if running

  await next_draw()
  apply(move)
}

pub view OutlinePanel() {
  var menu: (tree_view.Row, Anchor)? = none
  var is_adding = false
  live tree = tree_view.tree(@content)

  // The markup hides a menu whose row has gone. This forgets it too, or it would open again if
  // another tab brought the row back.
  task close_orphaned_menu {
    run while @menu is some((row, _)) and find_row(@rows, row.id) is none

    @menu = none
  }

  // The menu opens at the button's bottom left corner.
  fn open_menu(row: tree_view.Row, click: PointerEvent) {
    @menu = (row, :point(click.client_x - click.x, click.client_y - click.y + click.height))
  }

  <section class="outline" aria-label="Gluing order">
    <header>
      <h2>"Gluing order"</h2>
      <button class="ghost small" disabled={not workshop.can_undo} on.click={workshop.undo()}>
        <Icon name={icons.undo_2}/>"Undo"
      </button>
      <button class="ghost small" disabled={not workshop.can_redo} on.click={workshop.redo()}>
        <Icon name={icons.redo_2}/>"Redo"
      </button>
    </header>
    <p class="hint">
      "Drag the rows. Each subassembly is glued from top to bottom, and then joins its parent."
    </p>
    <Movable
      tree={@tree}
      label="Outline and loose tray"
      class="rows"
      on.move={if value.parent is none { drop_beside_top_rows(value) } else { apply(value) }}
      on.keydown={drop_beside_top_rows.stop()}
    >
      view text(row) { <RowText row={row}/> }
      view buttons(row) {
        if row.depth > 0 {
          <button
            class="ghost icon small"
            aria-label="Arrange {row.label}"
            aria-haspopup="menu"
            on.click={open_menu(row, event)}
          >
            <Icon name={icons.ellipsis}/>
          </button>
        }
      }
    </Movable>
    <button on.click={@is_adding = true}><Icon name={icons.plus}/>"New subassembly"</button>
    if @menu is some((row, anchor)) and find_row(@rows, row.id) is some(mark) {
      <RowMenu
        content={@content}
        row={mark}
        depth={row.depth}
        anchor={anchor}
        on.close={@menu = none}
      />
    }
    if @is_adding { <NewSubassembly on.close={@is_adding = false}/> }
    <SubassemblyNamer/>
  </section>
}

view RowText(row: tree_view.Row) {
  live mark = find_row(@rows, row.id)

  <span class="row-text" data-row={row.id} class.top={row.depth == 0}>
    if @mark is some(:fragment(id)) {
      <PieceText id={id} label={row.label}/>
    } else {
      icon = if @mark is none {
        icons.bone
      } else if @mark == :tray {
        icons.inbox
      } else {
        icons.layers
      }
      <Icon name={icon}/>
      <strong class="name">{row.label}</strong>
    }
  </span>
}

view PieceText(id: Id, label: Str) {
  live piece = workshop.work.plan.piece(id)
  live shut_out_at = @piece.filter_map(member => workshop.shut_out.get(member)).min()

  <PieceName id={id} label={label}/>
  if @shut_out_at is some(at) {
    <span class="badge danger">
      <span>"Shut out"<span class="wide-only">" by step {at + 1}"</span></span>
    </span>
  }
}

pub view PieceName(id: Id, label: Str) {
  live piece = workshop.work.plan.piece(id)

  <Thumbnail ids={@piece}/>
  if @piece.size > 1 {
    <span class="name letters" class.many={@piece.size > 16}><span>{label}</span></span>
    <span class="badge warning"><Icon name={icons.droplet}/><span>"Glued"</span></span>
  } else if workshop.work.fragments.get(id) is some(known) {
    <span class="name lettered">
      <span>{known.name}</span><span class="letter">" ({letter(id)})"</span>
    </span>
  }
}
