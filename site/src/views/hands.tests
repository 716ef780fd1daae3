// What the page tests do and read again and again.
//
// A run of a test gets 30 seconds. One that takes more than two or three here asks for 120, so that
// it still passes on a slow or busy machine. Stet takes that only as a literal in the test itself.
import json
import test_tabs { BrowserTab, css, open_tab }
import ../rules/bench { Bench }
import ../rules/fragment { Id }
import ../rules/notation { add_chip, read_notes }
import ../rules/sample { femur }

pub const sample_rows = "Whole Hip A B C Shaft D E F H Knee I J K Loose G"

pub fn open_on(work: Bench) -> BrowserTab {
  tab = open_tab("/")
  store_bench(tab, work)
  tab
}

// The page takes this for another tab's save, which it misses unless it `is_heard`.
pub fn store_text(tab: BrowserTab, text: Str, is_heard: Bool = true) {
  tab.store(:unsent, "bench", text, is_heard: is_heard)
}

pub fn store_bench(tab: BrowserTab, work: Bench, is_heard: Bool = true) {
  store_text(tab, json.encode(work), is_heard: is_heard)
}

pub fn stored_text(tab: BrowserTab) -> Text? { tab.stored(:unsent, "bench") }

pub fn sample_with(traps: Str) -> Bench {
  var work = femur()
  for trap in read_notes("", traps: traps).traps { work.add_trap(trap) }
  work
}

// The sample with chips L to Z at the bottom of its outline. Each touches the letter before it,
// unless they're `all_touching` one fragment.
pub fn chipped_femur(all_touching: Id? = none) -> Bench {
  var chipped = femur()
  for id in 11..26 {
    add_chip(edit chipped, id)
    chipped.add_contact(all_touching else (id - 1), id)
    chipped.rearrange(:move(:fragment(id), :tray))
  }

  chipped
}

// Returns the sentence for each warning, or else the one that sums up the order.
pub fn verdict(tab: BrowserTab) -> List<Text> { tab.texts(css(".findings p")) }

// Reads each row of the outline as its letters or its first word, as in "Whole Hip A+B C Loose".
pub fn rows(tab: BrowserTab) -> Text {
  tab.texts(css(".row-text .name")).map(name => short_name(name)).join(" ")
}

pub fn proposed_rows(tab: BrowserTab) -> Text {
  tab.texts(css(".proposed-row .name")).map(name => short_name(name)).join(" ")
}

fn short_name(name: Str) -> Text {
  if name.ends_with(")") { name[name.size - 2..name.size - 1] } else { name.cut(' ').0 }
}

pub fn row(id: Str) -> Text { css("[data-row={id}]") }

// `height` is how far down the target row the pointer ends up, in pixels.
pub fn hold_over(tab: BrowserTab, id: Str, target: Str, height: F64) {
  tab.point_at(row(id), 60.0, 16.0)
  tab.pointer_down()
  tab.point_at(row(id), 70.0, 16.0)
  tab.point_at(row(target), 60.0, height)
}

pub fn drag_above(tab: BrowserTab, id: Str, target: Str) {
  hold_over(tab, id, target, 1.0)
  tab.pointer_up()
}

pub fn drag_into(tab: BrowserTab, id: Str, target: Str) {
  hold_over(tab, id, target, 16.0)
  tab.pointer_up()
}

pub fn move_up(tab: BrowserTab, id: Str) {
  tab.click(row(id))
  tab.press("alt+shift+up")
}

pub fn open_menu(tab: BrowserTab, id: Str) {
  tab.hover(row(id))
  tab.click(css("[role=treeitem]:has([data-row={id}]) button[aria-haspopup]"))
}

pub fn choose(tab: BrowserTab, id: Str, item: Str) {
  open_menu(tab, id)
  tab.click(item)
}

pub fn record_dissolved(tab: BrowserTab, number: Int) {
  tab.click("Dissolve: step {number}")
  tab.click("It's dissolved")
}

// Returns the answer's heading, and then its sentences and the items of its list.
pub fn find(tab: BrowserTab) -> List<Text> {
  tab.click("Find an order")
  tab.texts(css(".answer :is(h2, p:not(.hint), li)"))
}

pub fn add_fragment(tab: BrowserTab, name: Str) {
  tab.click("New fragment")
  tab.type("Name", name)
  tab.click("Add")
}

pub fn remove_fragment(tab: BrowserTab, name: Str) {
  tab.click("Remove {name}")
  tab.click(css("dialog .danger"))
}

pub fn remove_trap(tab: BrowserTab, rule: Str) {
  tab.click("Fitting notes")
  tab.click("Remove: {rule}")
  tab.click("Remove")
}
