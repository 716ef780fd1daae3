// The fragments that can be trapped, and a form to note another.
import icons { Icon }
import ../rules/fragment { Id, letter }
import ../rules/notes { Trap, trap_between }
import ../rules/wording { fragment_name, trap_rule }
import ../workshop
import ./shard { Thumbnail }

fn remove(trap: Trap) {
  if await workshop.confirm(
    "Remove this note?",
    detail: trap_rule(trap),
    accept: "Remove",
    is_destructive: true,
  ) {
    workshop.remove_trap(trap)
  }
}

pub view TrapNotes() {
  if workshop.work.notes.traps.is_empty() {
    <p class="hint">"You haven't noted any, so no order can warn of a lockout."</p>
  }
  <ul class="list traps" tabindex="-1">
    for at, trap in workshop.work.notes.traps key at {
      <li>
        <Thumbnail ids={[trap.piece]}/>
        <div><span class="rule">{trap_rule(trap)}</span><small>{trap.remark}</small></div>
        <button
          class="ghost icon small"
          aria-label="Remove: {trap_rule(trap)}"
          on.click={await remove(trap)}
        >
          <Icon name={icons.trash_2}/>
        </button>
      </li>
    }
  </ul>
  <TrapForm key={workshop.work.ids().map(letter).join("")}/>
}

view TrapForm() {
  var piece: Id? = none
  var one: Id? = none
  var other: Id? = none
  var remark = ""
  var mistake = ""

  fn submit() {
    (some(trapped), some(first), some(second)) = (@piece, @one, @other) else {
      @mistake = "Choose all three fragments."
      return
    }

    trap = trap_between(trapped, first, second, remark: @remark.trim()) else {
      @mistake = "Choose three different fragments."
      return
    }

    if workshop.work.notes.has_trap(trap) {
      @mistake = "You've already noted that."
      return
    }

    workshop.add_trap(trap)
    (@piece, @one, @other) = (none, none, none)
    (@remark, @mistake) = ("", "")
  }

  <form on.submit={submit()} on.change={@mistake = ""}>
    <FragmentChoice label="This fragment" id={edit @piece}/>
    <FragmentChoice label="is trapped once" id={edit @one}/>
    <FragmentChoice label="is joined to" id={edit @other}/>
    <label>"Why (optional)" <input maxlength="200" value={edit @remark}/></label>
    if not @mistake.is_empty() { <p class="danger" role="alert">{@mistake}</p> }
    <button class="primary">"Add the note"</button>
  </form>
}

view FragmentChoice(label: Str, edit id: Id?) {
  <label>
    {label}
    <select value={edit @id}>
      <option value="">"Choose…"</option>
      for choice in workshop.work.ids() {
        <option value="{choice}">{fragment_name(workshop.work, choice)}</option>
      }
    </select>
  </label>
}
