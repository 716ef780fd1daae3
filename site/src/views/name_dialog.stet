import widgets/dialog { Dialog }
import ../workshop

// Asks for a name. `on.name` never gets a blank one, and `on.close` follows either answer.
pub view NameDialog(title: Str, current: Str, accept: Str, on.name: Text, on.close) {
  var name: Text = current
  var asked_about = workshop.work

  fn submit() {
    if @name.is_blank() { return }
    if workshop.check_unchanged(@asked_about) { on.name(@name.trim()) }
    on.close()
  }

  <Dialog aria-label={title} on.close={on.close()}>
    <form on.submit={submit()}>
      <h2>{title}</h2>
      <label>"Name" <input autofocus maxlength="60" value={edit @name}/></label>
      <footer>
        <button type="button" on.click={on.close()}>"Cancel"</button>
        <button class="primary" disabled={@name.is_blank()}>{accept}</button>
      </footer>
    </form>
  </Dialog>
}
