// Asks for a new subassembly's name, and for the letters of any fragments that go in it.
import widgets/dialog { Dialog }
import ../rules/typed_list { Mistake, read_letters }
import ../rules/wording
import ../workshop

pub view NewSubassembly(on.close) {
  var name = ""
  var letters = ""
  var mistake: Mistake? = none
  var asked_about = workshop.work

  fn submit() {
    if @name.is_blank() { return }
    if workshop.check_unchanged(@asked_about) {
      ids = read_letters(@letters, @asked_about) catch found {
        @mistake = found
        Window.focus("typed-letters")
        return
      }

      workshop.rearrange(:gather(@name.trim(), ids))
    }

    on.close()
  }

  <Dialog aria-label="Name the subassembly" on.close={on.close()}>
    <form on.submit={submit()}>
      <h2>"Name the subassembly"</h2>
      <label>"Name" <input autofocus maxlength="60" value={edit @name}/></label>
      <div class="letters-field">
        <label>
          "Fragments"
          <input
            id="typed-letters"
            autocomplete="off"
            autocapitalize="characters"
            spellcheck="false"
            aria-describedby="letters-note"
            aria-invalid={if @mistake is none { "false" } else { "true" }}
            value={edit @letters}
            on.input={@mistake = none}
          />
        </label>
        <div id="letters-note">
          if @mistake is some(found) {
            <p class="danger" role="alert">{wording.refusal(found)}</p>
          }
          <p class="hint">"Optional. Type their letters in gluing order, as in D F E."</p>
        </div>
      </div>
      <footer>
        <button type="button" on.click={on.close()}>"Cancel"</button>
        <button class="primary" disabled={@name.is_blank()}>"Add"</button>
      </footer>
    </form>
  </Dialog>
}
