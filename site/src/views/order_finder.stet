// Asks for a whole order, and shows the answer for as long as the bench stays as it was.
import icons { Icon }
import ../rules/bench { Bench }
import ../rules/finder { Answer, find_order }
import ../rules/outline { Outline }
import ../rules/wording
import ../workshop
import ./obstacles { ConflictingTraps, JoinsToDissolve, SeparateSets }
import ./places { Place }
import ./proposed_order { ProposedOrder }

data Asked { about: Bench, answer: Answer }

var asked: Asked? = none

// An answer doesn't come back, even if the change is undone.
task withdraw {
  restart on workshop.work

  @asked = none
}

fn ask() {
  @asked = Asked { about: workshop.work, answer: find_order(workshop.work) }
  Window.focus("answer")
}

fn put_away() {
  @asked = none
  Window.focus("find-order")
}

fn accept(order: Outline, about: Bench) {
  if workshop.check_unchanged(about) { workshop.rearrange(:adopt(order)) }
  put_away()
}

pub view FindOrderButton() {
  <button
    id="find-order"
    class="small"
    disabled={workshop.work.fragments.is_empty()}
    on.click={ask()}
  >
    <Icon name={icons.list_ordered}/>"Find an order"
  </button>
}

table heading(answer: Answer) -> Str {
  :already_works => "Your order already works"
  :proposal(_)   => "Proposed order"
  :gave_up       => "It doesn't know whether an order works"
  else           => "No order works"
}

// `on.show` is given a place in the manual that the person wants to see.
pub view OrderAnswer(on.show: Place) {
  Asked { about, answer } = @asked else return

  if about != workshop.work { return }

  <section id="answer" class="answer" aria-labelledby="answer-heading" tabindex="-1">
    <header>
      <h2 id="answer-heading">{heading(answer)}</h2>
      if answer is :proposal(order) {
        <button class="small" on.click={put_away()}>"Decline"</button>
        <button class="small primary" on.click={accept(order, about)}>"Accept"</button>
      } else {
        <button class="small" on.click={put_away()}>"Close"</button>
      }
    </header>
    match answer {
      :already_works => {
        <p>"It has no warnings, and there's nothing more to place."</p>
        for line in wording.left_on_tray(about) { <p>{line}</p> }
      }
      :proposal(order) => <ProposedOrder work={about} order={order}/>
      :gave_up => <p>
        "There were too many ways to try, so it gave up. There may still be an order that works."
      </p>
      :unlinked(sets) => <SeparateSets sets={sets}/>
      :traps_conflict(traps) => <ConflictingTraps traps={traps}/>
      :glue_in_the_way(joins) => <JoinsToDissolve joins={joins} on.show={on.show(value)}/>
    }
    if answer is :traps_conflict(_) | :glue_in_the_way(_) and workshop.warnings.is_empty() {
      <p>
        "Your order has no warnings so far, but it leaves no way to add all that's linked to it."
      </p>
    }
  </section>
}
