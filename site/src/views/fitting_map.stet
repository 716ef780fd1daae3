// The whole bone with a line for each contact, where dragging a letter reshapes its fragment.
import icons { Icon }
import widgets/toasts
import ../drawing/sketch { Sketch }
import ../drawing/spots { free_spot }
import ../rules/fragment { Fragment, Id, Spot, letter }
import ../rules/wording { contact_name }
import ../workshop
import ./shard { InkedLetter }

const map_left = -120.0
const map_width = 1260.0

// The letter that's being dragged. It's saved only when it's let go.
var held: (Id, Spot)? = none

live drawing = Sketch(previewed(workshop.work.fragments, @held))
live unmet = @drawing.unmet(workshop.work.notes.contacts).sorted_by(it => (it.first, it.second))

fn previewed(take fragments: Map<Id, Fragment>, dragged: (Id, Spot)?) -> Map<Id, Fragment> {
  if dragged is some((id, spot)) and edit fragments.get(id) is some(moved) { moved.spot = spot }
  fragments
}

fn grab(id: Id) { @held = (id, workshop.work.fragments[id].spot) }

fn hold_at(x: Int, y: Int) {
  (id, _) = @held else return
  if free_spot(x, y, id, workshop.work.fragments) is some(spot) { @held = (id, spot) }
}

fn follow(pointer: PointerEvent) {
  scale = map_width / pointer.width
  x = (map_left + pointer.x * scale).round().to_int() else return
  y = (pointer.y * scale).round().to_int() else return
  hold_at(x, y)
}

fn let_go() {
  if @held.take() is some((id, spot)) { workshop.place_fragment(id, spot) }
}

fn nudge(id: Id, right: Int, down: Int) {
  spot = workshop.work.fragments[id].spot
  grab(id)
  hold_at(spot.x + right, spot.y + down)
  let_go()
}

fn fit() {
  is_sure = await workshop.confirm(
    "Fit the sketch to your notes?",
    detail: "This moves the letters, including any that you've placed by hand, and Undo won't put them back. Nothing else changes.",
    accept: "Move the letters",
  )
  if not is_sure { return }
  before = copy workshop.work
  workshop.fit_sketch()
  if workshop.work == before {
    toasts.show("No better fit was found, so no letter has moved.")
  }
}

pub view FittingMap() {
  <figure class="mat dark fitting-map">
    <svg
      viewBox="{map_left} 0 {map_width} 285"
      role="group"
      aria-label="Map of the fragments"
      on.pointermove={follow(event)}
      on.pointerup={let_go()}
      on.pointercancel={@held = none}
      on.keydown.escape={@held = none}
    >
      <g class="shard">
        for id, shape in @drawing.shapes key id { <path d={shape.path}/> }
      </g>
      for at, contact in workshop.work.notes.contacts key at {
        (from, to) = (@drawing.shapes[contact.first].center, @drawing.shapes[contact.second].center)
        <line class.unmet={@unmet.has(contact)} x1={from.x} y1={from.y} x2={to.x} y2={to.y}/>
      }
      for id, shape in @drawing.shapes key id {
        <g
          class="handle"
          role="button"
          tabindex="0"
          aria-label="Place {letter(id)} with the arrow keys"
          on.pointerdown={if event.button == 0 { grab(id) }}
          on.pointermove={}
          on.keydown.left.prevent={nudge(id, -8, 0)}
          on.keydown.right.prevent={nudge(id, 8, 0)}
          on.keydown.up.prevent={nudge(id, 0, -8)}
          on.keydown.down.prevent={nudge(id, 0, 8)}
        >
          <InkedLetter id={id} at={shape.center} scale={1.7}/>
        </g>
      }
    </svg>
    <figcaption>
      <span class="caption">
        "Lines link the fragments that you've noted as touching. Drag a letter to make the sketch look like your specimen."
      </span>
      <button
        class="small"
        disabled={workshop.work.notes.contacts.is_empty()}
        on.click={await fit()}
      >
        <Icon name={icons.puzzle}/>"Fit the sketch"
      </button>
      <p class="meeting" class.unmet={not @unmet.is_empty()} role="status">
        if not @unmet.is_empty() {
          "Noted as touching, but not meeting in the sketch: {@unmet.map(contact_name).join(", ")}."
        } else if not workshop.work.notes.contacts.is_empty() {
          "Every noted contact meets in the sketch."
        }
      </p>
    </figcaption>
  </figure>
}
