// A row for each fragment, where the person records which others it touches.
import fields
import icons { Icon }
import unicode
import extra/data_table { column }
import widgets/combobox { MultiSelect, Option }
import widgets/toasts
import ../rules/fragment { Id, letter }
import ../rules/wording { fragment_name }
import ../workshop
import ./name_dialog { NameDialog }
import ./shard { Thumbnail }

data Entry { id: Int, name: Text }
pub Entry is fields.Fields

fn remove(id: Id) {
  name = fragment_name(workshop.work, id)
  if workshop.work.plan.glue.is_on(id) {
    toasts.show("{name} is glued. Dissolve its joins first.", kind: :warning)
    return
  }

  detail = "Its fitting notes go with it, and Undo won't bring them back."
  if await workshop.confirm(
    "Remove {name}?",
    detail: detail,
    accept: "Remove",
    is_destructive: true,
  ) {
    workshop.remove_fragment(id)
  }
}

pub view FragmentTable() {
  var is_adding = false
  var renaming: Id? = none
  live entries = workshop.work.ids().map(id => Entry { id, name: fragment_name(workshop.work, id) })
  live columns = [
    column("name", "Fragment", sortable: false, width: 210),
    column("touches", "Shares a break with", sortable: false, has_data: false),
    data_table.actions_column("Actions", width: 76),
  ]
  live table = data_table.table(@entries, entry => letter(entry.id), @columns, is_paged: false)

  // The markup hides the dialog once its fragment has gone. This forgets it too, or it would open
  // again as soon as another tab gave a fragment that letter.
  task stop_renaming_removed {
    run while @renaming is some(id) and not workshop.work.fragments.has(id)

    @renaming = none
  }

  <data_table.Table table={@table} label="Fragments" empty="Add each fragment that you have.">
    view cell(entry, field) {
      match field {
        "name" => <span class="fragment"><Thumbnail ids={[entry.id]}/>{entry.name}</span>
        "touches" => <Neighbors id={entry.id}/>
        else => <RowButtons entry={entry} on.rename={@renaming = entry.id}/>
      }
    }
  </data_table.Table>
  if workshop.work.free_id() is none {
    <p class="hint">"Every letter from A to Z is in use."</p>
  } else {
    <button on.click={@is_adding = true}><Icon name={icons.plus}/>"New fragment"</button>
  }
  if @is_adding {
    <NameDialog
      title="Name the fragment"
      current=""
      accept="Add"
      on.name={workshop.add_fragment(value)}
      on.close={@is_adding = false}
    />
  }
  if @renaming is some(id) and workshop.work.fragments.get(id) is some(known) {
    <NameDialog
      title="Rename fragment {letter(id)}"
      current={known.name}
      accept="Rename"
      on.name={workshop.rename_fragment(id, value)}
      on.close={@renaming = none}
    />
  }
}

view RowButtons(entry: Entry, on.rename) {
  <span class="row-buttons">
    <button
      class="ghost icon small"
      aria-label="Rename {entry.name}"
      data-tip="Rename"
      on.click={on.rename()}
    >
      <Icon name={icons.pencil}/>
    </button>
    <button
      class="ghost icon small"
      aria-label="Remove {entry.name}"
      data-tip="Remove"
      on.click={await remove(entry.id)}
    >
      <Icon name={icons.trash_2}/>
    </button>
  </span>
}

fn option(id: Id) -> Option {
  Option { value: letter(id), label: fragment_name(workshop.work, id) }
}

// A single letter means the fragment that has it, and anything longer is part of a name.
fn is_found(choice: Option, search: Str) -> Bool {
  if search.size == 1 { return choice.value == search.upper_ascii() }
  unicode.fold_simple(choice.label).contains(unicode.fold_simple(search))
}

fn remove_contact(one: Id, other: Id) {
  pair = "{fragment_name(workshop.work, one)} and {fragment_name(workshop.work, other)}"
  detail = if workshop.work.plan.glue.is_between(one, other) {
    "Their break is recorded as glued, and will hold until its join is dissolved. Undo won't bring the contact back."
  } else {
    "Undo won't bring it back."
  }

  if await workshop.confirm(
    "Remove the contact between {pair}?",
    detail: detail,
    accept: "Remove",
    is_destructive: true,
  ) {
    workshop.remove_contact(one, other)
  }
}

view Neighbors(id: Id) {
  var search = ""
  var restarts = 0
  live others = workshop.work.ids().filter(other => other != id)
  live touching = @others.filter(other => workshop.work.notes.touches(id, other))

  fn choose(chosen: List<Option>) {
    wanted = @others.filter(other => chosen.any(it => it.value == letter(other)))
    added = wanted.filter(other => not @touching.has(other))
    dropped = @touching.filter(other => not wanted.has(other))
    for other in added { workshop.add_contact(id, other) }
    for other in dropped { await remove_contact(id, other) }
    if dropped.any(other => @touching.has(other)) { start_over() }
  }

  // The field's status says "Removed" before she has answered, and only a new field clears that.
  fn start_over() {
    @restarts += 1
    @search = ""
    Window.focus("touches-{id}")
  }

  <MultiSelect
    key={@restarts}
    id="touches-{id}"
    aria-label="{letter(id)} touches"
    placeholder="Add…"
    chosen={@touching.map(other => option(other))}
    options={@others.map(other => option(other)).filter(choice => is_found(choice, @search.trim()))}
    on.search={@search = value}
    on.change={await choose(value)}
  >
    view chip(choice) { {choice.value} }
  </MultiSelect>
}
