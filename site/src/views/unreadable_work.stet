// A warning for each copy of saved work that couldn't be read, which may be the only one there is.
import browser
import icons { Icon }
import ../unreadable_copies
import ../workshop

fn download(text: Str) { Files.download(File([text], "unreadable-gluing-order.json")) }

fn discard(text: Text) {
  if await workshop.confirm(
    "Discard the work that couldn't be read?",
    detail: "It will be gone, unless you've downloaded it. What's on the bench now stays.",
    accept: "Discard",
    is_destructive: true,
  ) {
    unreadable_copies.discard(text)
  }
}

pub view UnreadableWork() {
  outcome = if workshop.is_stand_in { ", so here is the sample" } else { "" }

  for at, text in unreadable_copies.texts key at {
    which = if unreadable_copies.texts.size == 1 { "the copy" } else { "copy {at + 1}" }
    <div class="alert warning unreadable">
      <p>
        "Some work that this browser had saved couldn't be read{outcome}. It's kept until you discard it."
      </p>
      <button class="small" on.click={download(text)}>
        <Icon name={icons.download}/>"Download {which}"
      </button>
      <button class="small ghost" on.click={await discard(text)}>"Discard {which}…"</button>
    </div>
  }
}
