// The breaks inside a piece that no step has: those that are dry, and those glued by themselves.
import ../rules/notes { Contact }
import ../rules/wording { contact_name, fragment_name }
import ../workshop
import ./glue_controls { DissolveBreakButton, GlueBreakButton }
import ./places { Place }
import ./shard { Thumbnail }

live dry = workshop.work.dry_breaks()
live late = workshop.work.plan.glue.late_joins()

pub view DryBreaks() {
  if @dry.is_empty() and @late.is_empty() { return }

  // This takes the focus when a break goes from one list to the other.
  <div class="inner-breaks" tabindex="-1">
    if not @dry.is_empty() {
      <section class="dry-breaks">
        <h3>"Dry breaks"</h3>
        <p class="hint">"Each is inside a glued piece, and has no glue of its own."</p>
        <ul>
          for contact in @dry key contact_name(contact) {
            <BreakRow contact={contact}><GlueBreakButton contact={contact}/></BreakRow>
          }
        </ul>
      </section>
    }
    if not @late.is_empty() {
      <section class="late-joins">
        <h3>"Glued afterward"</h3>
        <ul>
          for join in @late key join.sides() {
            <BreakRow contact={join.contact()}><DissolveBreakButton join={join}/></BreakRow>
          }
        </ul>
      </section>
    }
  </div>
}

view BreakRow(contact: Contact, children: view()) {
  pair = [contact.first, contact.second]

  <li id={Place.inner_break(contact).id()} tabindex="-1">
    <Thumbnail ids={pair}/>
    <strong>{contact_name(contact)}</strong>
    <span>{pair.map(id => fragment_name(workshop.work, id)).join(" and ")}</span>
    children()
  </li>
}
