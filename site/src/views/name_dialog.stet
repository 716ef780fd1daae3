// The dialogs that ask for a name.
import widgets/dialog { Dialog }
import ../workshop

// Asks for just a name. `on.name` never gets a blank one, and `on.close` follows either answer.
pub view NameDialog(title: Str, current: Str, accept: Str, on.name: Text, on.close) {
  fn finish(name: Text) {
    on.name(name)
    on.close()
  }

  <NameForm
    title={title}
    current={current}
    accept={accept}
    on.name={finish(value)}
    on.close={on.close()}
  />
}

// Asks for a name, with any other fields below it. It stays open after `on.name`, so that its
// caller can refuse those. `on.close` comes instead if it's canceled, or another tab has changed
// the bench.
pub view NameForm(
  title: Str,
  current: Str,
  accept: Str,
  children: view() = view() {},
  on.name: Text,
  on.close,
) {
  var name: Text = current
  var asked_about = workshop.work

  fn submit() {
    if @name.is_blank() { return }
    if workshop.check_unchanged(@asked_about) { on.name(@name.trim()) } else { on.close() }
  }

  <Dialog aria-label={title} on.close={on.close()}>
    <form on.submit={submit()}>
      <h2>{title}</h2>
      <label>"Name" <input autofocus maxlength="60" value={edit @name}/></label>
      children()
      <footer>
        <button type="button" on.click={on.close()}>"Cancel"</button>
        <button class="primary" disabled={@name.is_blank()}>{accept}</button>
      </footer>
    </form>
  </Dialog>
}
