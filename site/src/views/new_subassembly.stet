// Asks for a new subassembly's name, and for the letters of any fragments that go in it.
import ../rules/typed_list { Mistake, read_letters }
import ../rules/wording
import ../workshop
import ./name_dialog { NameForm }

pub view NewSubassembly(on.close) {
  var letters = ""
  var mistake: Mistake? = none

  fn add(name: Text) {
    ids = read_letters(@letters, workshop.work) catch found {
      @mistake = found
      Window.focus("typed-letters")
      return
    }

    workshop.rearrange(:gather(name, ids))
    on.close()
  }

  <NameForm
    title="Name the subassembly"
    current=""
    accept="Add"
    on.name={add(value)}
    on.close={on.close()}
  >
    <div class="letters-field">
      <label>
        "Fragments"
        <input
          id="typed-letters"
          autocomplete="off"
          autocapitalize="characters"
          spellcheck="false"
          aria-describedby="letters-note"
          aria-invalid={if @mistake is none { "false" } else { "true" }}
          value={edit @letters}
          on.input={@mistake = none}
        />
      </label>
      <div id="letters-note">
        if @mistake is some(found) {
          <p class="danger" role="alert">{wording.refusal(found)}</p>
        }
        <p class="hint">"Optional. Type their letters in gluing order, as in D F E."</p>
      </div>
    </div>
  </NameForm>
}
