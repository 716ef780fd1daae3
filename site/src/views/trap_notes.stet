// The fragments that can be trapped, and a form to note another.
import icons { Icon }
import ../rules/fragment { Id }
import ../rules/notes { Trap, trap_between }
import ../rules/wording { fragment_name, trap_rule }
import ../workshop
import ./shard { Thumbnail }

// The note that's being written. It's kept here, so that it outlasts a look at the manual.
data Draft { piece: Id? = none, one: Id? = none, other: Id? = none, remark: Text = "" }

var draft = Draft {}

pub fn discard_draft() { @draft = Draft {} }

fn if_known(choice: Id?) -> Id? {
  if workshop.work.fragments.has(try choice) { choice } else { none }
}

// A removed fragment's letter may be given to a new one, which the person didn't choose.
task drop_removed_choices {
  restart on workshop.work.ids()

  @draft.piece = if_known(@draft.piece)
  @draft.one = if_known(@draft.one)
  @draft.other = if_known(@draft.other)
}

fn remove(trap: Trap) {
  if await workshop.confirm(
    "Remove this note?",
    detail: trap_rule(trap),
    accept: "Remove",
    is_destructive: true,
  ) {
    workshop.remove_trap(trap)
  }
}

pub view TrapNotes() {
  if workshop.work.notes.traps.is_empty() {
    <p class="hint">"You haven't noted any, so no order can warn of a lockout."</p>
  }
  <ul class="list traps" tabindex="-1">
    for at, trap in workshop.work.notes.traps key at {
      <li>
        <Thumbnail ids={[trap.piece]}/>
        <div><span class="rule">{trap_rule(trap)}</span><small>{trap.remark}</small></div>
        <button
          class="ghost icon small"
          aria-label="Remove: {trap_rule(trap)}"
          on.click={await remove(trap)}
        >
          <Icon name={icons.trash_2}/>
        </button>
      </li>
    }
  </ul>
  <TrapForm/>
}

view TrapForm() {
  var mistake = ""

  fn submit() {
    (some(trapped), some(first), some(second)) = (@draft.piece, @draft.one, @draft.other) else {
      @mistake = "Choose all three fragments."
      return
    }

    trap = trap_between(trapped, first, second, remark: @draft.remark.trim()) else {
      @mistake = "Choose three different fragments."
      return
    }

    if workshop.work.notes.has_trap(trap) {
      @mistake = "You've already noted that."
      return
    }

    workshop.add_trap(trap)
    discard_draft()
    @mistake = ""
  }

  <form on.submit={submit()} on.change={@mistake = ""}>
    <FragmentChoice label="This fragment" id={edit @draft.piece}/>
    <FragmentChoice label="is trapped once" id={edit @draft.one}/>
    <FragmentChoice label="is joined to" id={edit @draft.other}/>
    <label>"Why (optional)" <input maxlength="200" value={edit @draft.remark}/></label>
    if not @mistake.is_empty() { <p class="danger" role="alert">{@mistake}</p> }
    <button class="primary">"Add the note"</button>
  </form>
}

view FragmentChoice(label: Str, edit id: Id?) {
  <label>
    {label}
    <select value={edit @id}>
      <option value="">"Choose…"</option>
      for choice in workshop.work.ids() {
        <option value="{choice}">{fragment_name(workshop.work, choice)}</option>
      }
    </select>
  </label>
}
