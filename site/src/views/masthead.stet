// The page's title, and what can be done to the specimen as a whole.
import browser
import icons { Icon }
import json
import uploads { FileButton }
import widgets/menus { Menu, MenuItem }
import widgets/toasts
import ../bench_file { read_bench }
import ../rules/bench { Bench }
import ../rules/sample { femur }
import ../workshop
import ./name_dialog { NameDialog }

fn download() {
  Files.download(File([json.encode(workshop.work)], "gluing-order.json"))
}

// `on.opened` comes when another specimen has been put on the bench.
pub view Masthead(on.opened, on.print) {
  var is_renaming = false

  fn offer(other: Bench) {
    is_sure = await workshop.confirm(
      "Clear the bench?",
      detail: "The fragments, notes, order and glue of “{workshop.work.title}” will be gone, unless you've saved a copy.",
      accept: "Clear it",
      is_destructive: true,
    )
    if not is_sure { return }
    workshop.start_on(other)
    await on.opened()
  }

  fn open_file(file: File) {
    text = await Files.read_text(file)
    if text is some(contents) and read_bench(contents) is some(other) {
      await offer(other)
    } else {
      toasts.show("That file isn't a gluing order, or it's damaged.", kind: :error)
    }
  }

  <header class="masthead">
    <hgroup>
      <h1>"Fossil Gluing Order"</h1>
      <p>{workshop.work.title}</p>
    </hgroup>
    <div class="row">
      <Menu class="ghost">
        view label() { <Icon name={icons.bone}/>"Specimen" }
        <MenuItem on.click={@is_renaming = true}>"Rename…"</MenuItem>
        <MenuItem on.click={await offer(Bench("New specimen"))}>"Start one of your own…"</MenuItem>
        <MenuItem on.click={await offer(femur())}>"Start over with the sample…"</MenuItem>
      </Menu>
      <FileButton
        class="ghost"
        accept=".json"
        multiple={false}
        on.files={for file in value { await open_file(file) }}
      >
        <Icon name={icons.folder_open}/>"Open"
      </FileButton>
      <button class="ghost" on.click={download()}>
        <Icon name={icons.download}/>"Save a copy"
      </button>
      <button class="ghost wide-only" on.click={on.print()}>
        <Icon name={icons.printer}/>"Print"
      </button>
    </div>
  </header>
  if @is_renaming {
    <NameDialog
      title="Rename the specimen"
      current={workshop.work.title}
      accept="Rename"
      on.name={workshop.set_title(value)}
      on.close={@is_renaming = false}
    />
  }
}
