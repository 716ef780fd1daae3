// The three reasons why no order works.
import ../rules/finder { is_stranded }
import ../rules/fragment { Id, letter, letters }
import ../rules/glue { Join }
import ../rules/notes { Trap }
import ../rules/wording { contact_name, trap_rule }
import ../workshop
import ./places { Place }

pub view SeparateSets(sets: [List<Id>]) {
  <p>
    <strong>"Nothing links the fragments in the outline. "</strong>
    "No contact is noted between these sets:"
  </p>
  <ul>
    for set in sets key set[0] { <li>{set.map(letter).join(", ")}</li> }
  </ul>
}

pub view ConflictingTraps(traps: [Trap]) {
  <p>
    if traps.size == 1 {
      <strong>"The traps conflict with the contacts, "</strong>
      "even with no glue on. This note can't be obeyed:"
    } else {
      <strong>"The traps conflict, "</strong>
      "even with no glue on. These notes can't all be obeyed, though any fewer of them could:"
    }
  </p>
  <ul>
    for at, trap in traps key at {
      <li>
        {trap_rule(trap)}
        if not trap.remark.is_blank() { <span class="muted">" {trap.remark}"</span> }
        if is_stranded(workshop.work, trap.piece) {
          " No contact links {letter(trap.piece)} to those two."
        }
      </li>
    }
  </ul>
}

// `on.show` is given a join's place in the manual.
pub view JoinsToDissolve(joins: [Join], on.show: Place) {
  these = if joins.size == 1 { "this join" } else { "all of these joins" }

  <p>
    <strong>"Glue is in the way. "</strong>"An order works once you've dissolved {these}:"
  </p>
  <ul>
    for number, join in joins key number {
      <li>
        if workshop.steps.find_where(step => step.join == join) is some(at) {
          step = workshop.steps[at]
          <button class="link" on.click={on.show(:step(at))}>"Step {at + 1}"</button>
          " holds {letters(step.added)} to {letters(step.base)}."
        } else {
          contact = join.contact()
          <button class="link" on.click={on.show(:inner_break(contact))}>
            {contact_name(contact)}
          </button>
          " was glued afterward."
        }
      </li>
    }
  </ul>
}
