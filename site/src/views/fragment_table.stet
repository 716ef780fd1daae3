// A row for each fragment, where the person records which others it touches.
import fields
import extra/data_table { column }
import widgets/combobox { MultiSelect, Option }
import ../rules/fragment { Id, letter }
import ../rules/wording { fragment_name }
import ../workshop
import ./shard { Thumbnail }

data Entry { id: Int, name: Text }
pub Entry is fields.Fields

pub view FragmentTable() {
  live entries = workshop.work.ids().map(id => Entry { id, name: fragment_name(workshop.work, id) })
  live columns = [
    column("name", "Fragment", sortable: false),
    column("touches", "Shares a break with", sortable: false, has_data: false),
  ]
  live table = data_table.table(@entries, entry => letter(entry.id), @columns, is_paged: false)

  <data_table.Table table={@table} label="Fragments">
    view cell(entry, field) {
      match field {
        "name" => <span class="fragment"><Thumbnail ids={[entry.id]}/>{entry.name}</span>
        else => <Neighbors id={entry.id}/>
      }
    }
  </data_table.Table>
}

fn option(id: Id) -> Option {
  Option { value: letter(id), label: fragment_name(workshop.work, id) }
}

// A single letter means the fragment that has it, and anything longer is part of a name.
fn is_found(choice: Option, search: Str) -> Bool {
  if search.size == 1 { return choice.value == search.upper_ascii() }
  choice.label.lower_ascii().contains(search.lower_ascii())
}

view Neighbors(id: Id) {
  var search = ""
  live others = workshop.work.ids().filter(other => other != id)

  fn choose(chosen: List<Option>) {
    workshop.set_neighbors(id, @others.filter(other => chosen.any(it => it.value == letter(other))))
  }

  <MultiSelect
    aria-label="{letter(id)} touches"
    placeholder="Add…"
    chosen={@others
      .filter(other => workshop.work.notes.touches(id, other))
      .map(other => option(other))}
    options={@others.map(other => option(other)).filter(choice => is_found(choice, @search.trim()))}
    on.search={@search = value}
    on.change={choose(value)}
  >
    view chip(choice) { {choice.value} }
  </MultiSelect>
}
