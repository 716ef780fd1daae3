import test_tabs { BrowserTab, css, open_tab }
import ../rules/manual { steps_of }
import ../rules/notation { read_specimen }
import ./hands {
  choose, drag_into, find, move_up, open_on, proposed_rows, record_dissolved, remove_trap, rows,
  sample_with, store_bench, stored_text, verdict,
}

with test_tabs

test "glued pieces are dragged as one until the join is dissolved" {
  tab = open_tab("/")
  tab.resize(1400, 1000)
  tab.click("Mark glued: step 1")
  drag_into(tab, "A", "tray")
  tab.reload()
  expect rows(tab) == "Whole Hip C Shaft D E F H Knee I J K Loose G A+B"
  expect tab.texts(css(".step.glued .section")) == ["Loose tray"]
  tab.click("Dissolve: step 8")
  tab.click("Cancel")
  expect rows(tab).ends_with("G A+B")
  record_dissolved(tab, 8)
  expect rows(tab).ends_with("G A B")
}

test "a step waits for those that make its sides" {
  tab = open_tab("/")
  expect tab.texts(css("#step-6 .waiting")) == ["After steps 2 and 5"]
  tab.click("Mark glued: step 1")
  tab.click("Mark glued: step 2")
  expect tab.texts(css("#step-6 .waiting")) == ["After step 5"]
  expect tab.count(css("#step-6 button")) == 0
}

test "gluing a lockout takes a second thought" {
  tab = open_tab("/")
  tab.click("Mark glued: step 3")
  expect tab.is_visible("This shuts out Butterfly wedge (F)")
  tab.press("escape")
  expect tab.count(css(".step.glued")) == 0
  tab.click("Mark glued: step 3")
  tab.click("It's glued anyway")
  expect tab.texts(css(".glued .problem strong")) == ["This step has shut out Butterfly wedge (F)."]
}

test "Undo never pulls a glued join apart, and works again once that's dissolved" {
  tab = open_tab("/")
  move_up(tab, "F")
  tab.click("Mark glued: step 1")
  tab.click("Mark glued: step 3")
  tab.click("Undo")
  expect tab.has_text(css(".toast"), "Step 3 is glued")
  expect rows(tab).starts_with("Whole Hip A+B C Shaft D+F E H")
  record_dissolved(tab, 3)
  tab.click("Undo")
  expect rows(tab).starts_with("Whole Hip A+B C Shaft D E F H")
}

test "fragments stay together while a later join holds them both" {
  tab = open_tab("/")
  tab.click("Mark glued: step 1")
  tab.click("Mark glued: step 2")
  record_dissolved(tab, 1)
  expect tab.has_text(css(".toast"), "A later join still holds")
  expect rows(tab).starts_with("Whole Hip A+B+C Shaft")
  record_dissolved(tab, 1)
  expect rows(tab).starts_with("Whole Hip A B C Shaft")
}

test "a step that another tab rearranges during the question isn't glued" {
  (tab, other) = (open_tab("/"), open_tab("/"))
  tab.click("Mark glued: step 3")
  move_up(other, "F")
  tab.click("It's glued anyway")
  expect rows(tab).contains("Shaft D F E H")
}

test "subassemblies that are glued together outlast a move of something else" {
  tab = open_tab("/")
  move_up(tab, "F")
  for number in 1..=6 { tab.click("Mark glued: step {number}") }
  move_up(tab, "K")
  expect tab.texts(css(".glued .section")).join(", ")
    == "Hip end, Hip end, Shaft, Shaft, Shaft, Whole bone"
  record_dissolved(tab, 6)
  expect rows(tab) == "Whole Hip A+B+C Shaft D+E+F+H Knee I K J Loose G"
}

test "a step is headed by the subassembly that its rows are shown in" {
  tab = open_tab("/")
  move_up(tab, "F")
  for number in 1..=6 { tab.click("Mark glued: step {number}") }
  record_dissolved(tab, 2)
  expect rows(tab).starts_with("Whole Hip A+B C+D+E+F+H Knee")
  expect tab.texts(css("#step-6 .instruction")) == ["Glue C+D+E+F+H to A+B."]
  expect tab.texts(css("#step-6 .section")) == ["Hip end"]
}

fn expect_green_with_one_to_add(tab: BrowserTab, name: Str) {
  expect verdict(tab) == ["The order works so far, with 1 fragment still on the tray."]
  expect tab.count(css(".verdict.sound")) == 1
  expect tab.count(css(".warned, .badge.danger, .shut-out text")) == 0
  expect find(tab).has("It takes {name} from the tray.")
}

// A–B has been dissolved to clean it, and D still holds A in its place.
fn open_cleaned_ring() -> BrowserTab {
  tab = open_on(read_specimen("ABCD|E", "AB BC CD AD DE", traps: "ABC"))
  for number in 1..=3 { tab.click("Mark glued: step {number}") }
  record_dissolved(tab, 1)
  tab
}

test "cleaning a break doesn't shut out a fragment that stays in its place" {
  tab = open_cleaned_ring()
  expect tab.texts(css(".dry-breaks strong")) == ["A–B"]
  expect_green_with_one_to_add(tab, "Chip (E)")
  tab.click("Mark glued: A–B")
  tab.reload()
  expect_green_with_one_to_add(tab, "Chip (E)")
  record_dissolved(tab, 2)
  expect rows(tab) == "Whole A+B+C D Loose E"
  expect_green_with_one_to_add(tab, "Chip (E)")
}

test "a fragment that comes free of a cleaned break is shut out" {
  tab = open_cleaned_ring()
  record_dissolved(tab, 2)
  expect rows(tab) == "Whole A B+C D Loose E"
  expect verdict(tab) == ["Step 1 has shut out Chip (A)."]
  expect find(tab)[2..] == ["Step 1 holds C to B."]
}

test "a lockout that was glued anyway ends while its fragment is glued in" {
  tab = open_tab("/")
  tab.click("Mark glued: step 3")
  expect tab.texts(css("dialog h2")) == ["This shuts out Butterfly wedge (F)"]
  tab.click("It's glued anyway")
  expect tab.count(css("dialog")) == 0
  expect verdict(tab) == ["Step 3 has shut out Butterfly wedge (F)."]
  tab.click("Mark glued: step 4")
  expect tab.count(css("dialog")) == 0
  expect_green_with_one_to_add(tab, "Outer flake (G)")
  record_dissolved(tab, 4)
  expect verdict(tab) == ["Step 3 has shut out Butterfly wedge (F)."]
}

const dead_end_question = "This glue leaves no way to finish"
const dead_end_verdict = "The glue leaves no way to finish the bone."

// Step 1 has no warning, but neither C nor D can be added after it.
fn open_before_dead_end() -> BrowserTab {
  open_on(read_specimen("AB|CD", "AB AC BD", traps: "CAD DBC"))
}

fn question_on_marking(tab: BrowserTab, number: Int) -> Text? {
  tab.click("Mark glued: step {number}")
  tab.texts(css("dialog h2")).first()
}

test "a step with no warning asks first if it leaves no way to add the loose fragments" {
  tab = open_before_dead_end()
  unglued = stored_text(tab)
  expect question_on_marking(tab, 1) == dead_end_question
  tab.click("Cancel")
  expect stored_text(tab) == unglued and tab.count(css(".verdict.sound")) == 1

  expect question_on_marking(tab, 1) == dead_end_question
  tab.click("It's glued anyway")
  for is_reloaded in [false, true] {
    if is_reloaded { tab.reload() }
    expect rows(tab) == "Whole A+B Loose C D" and tab.count(css(".verdict.sound")) == 0
    expect verdict(tab) == [dead_end_verdict] and tab.has_text(css(".findings"), "Find an order")
  }

  expect find(tab)[2] == "Step 1 holds B to A."
  record_dissolved(tab, 1)
  expect tab.count(css(".verdict.sound")) == 1
  _ = find(tab)
  tab.click("Accept")
  for number in 1..=3 { expect question_on_marking(tab, number) is none }
  expect verdict(tab) == ["Every join is glued. The bone is whole again."]
}

test "only the mark that takes away the last working order asks" {
  var work = sample_with("DAC BCD")
  tab = open_on(work)
  expect question_on_marking(tab, 7) is none
  expect tab.texts(css(".step.glued .breaks")) == ["Along I–J"]
  expect tab.is_visible(css("#step-1:not(.warned)"))
  expect question_on_marking(tab, 1) == dead_end_question
  tab.click("Cancel")

  // Now no order works, whatever is glued.
  work = sample_with("DAC BCD DEF EDF")
  work.mark_glued(steps_of(work.plan)[6])
  store_bench(tab, work)
  expect question_on_marking(tab, 1) is none
  expect tab.texts(css(".step.glued .breaks")) == ["Along A–B", "Along I–J"]
}

test "a mark is judged by the newest notes, though this tab hasn't heard of them" {
  tab = open_tab("/")
  store_bench(tab, sample_with("DAC BCD"), is_heard: false)
  expect question_on_marking(tab, 1) == dead_end_question
}

test "a step that shuts out two fragments shows both everywhere, and asks about them once" {
  tab = open_on(read_specimen("AB|CD", "AB AC AD BC BD", traps: "CAB DAB"))
  expect verdict(tab) == ["Step 1 shuts out Chip (C).", "Step 1 shuts out Chip (D)."]
  for id in ["C", "D"] {
    expect tab.texts(css("[data-row={id}] .badge")) == ["Shut out by step 1"]
  }

  expect tab.texts(css("#step-1 .shut-out text")) == ["C", "D"]
  expect tab.texts(css(".dry-run .shut-out")) == ["C", "D"]
  expect question_on_marking(tab, 1) == "This shuts out Chip (C) and Chip (D)"
  tab.click("It's glued anyway")
  expect tab.count(css("dialog")) == 0 and rows(tab) == "Whole A+B Loose C D"
}

test "removing a trap ends a dead end, and the glue stays" {
  tab = open_before_dead_end()
  expect question_on_marking(tab, 1) == dead_end_question
  tab.click("It's glued anyway")
  expect verdict(tab) == [dead_end_verdict]
  remove_trap(tab, "C can't go in once A and D are joined.")
  expect verdict(tab) == ["The order works so far, with 2 fragments still on the tray."]
  expect tab.count(css(".verdict.sound")) == 1
  expect find(tab)[0] == "Proposed order" and proposed_rows(tab) == "Whole A+B D C Loose"
}

test "a yes to a dead end glues nothing if another tab has moved a row meanwhile" {
  (tab, other) = (open_before_dead_end(), open_tab("/"))
  expect question_on_marking(tab, 1) == dead_end_question
  move_up(other, "B")
  tab.click("It's glued anyway")
  expect tab.count(css(".step.glued")) == 0 and rows(tab) == "Whole B A Loose C D"
  expect tab.has_text(css(".toast"), "Another tab has changed the bench")
}

test "an order works again once she has glued past traps that conflict" {
  tab = open_on(sample_with("DEF EDF"))
  expect question_on_marking(tab, 3) == "This shuts out Butterfly wedge (F)"
  tab.click("It's glued anyway")
  expect question_on_marking(tab, 4) is none
  expect_green_with_one_to_add(tab, "Outer flake (G)")
  expect find(tab) == [
    "Proposed order",
    "It has 10 steps and no warnings.",
    "It takes Outer flake (G) from the tray.",
    "It keeps Hip end, Shaft and Knee end.",
  ]
}

test "Undo brings back the subassemblies that a piece lost by going to the tray" {
  tab = open_tab("/")
  move_up(tab, "F")
  for number in 1..=6 { tab.click("Mark glued: step {number}") }
  choose(tab, "A", "Put on the tray")
  on_tray = List<Text>.filled(6, "Loose tray")
  expect tab.texts(css(".step .section")) == List<Text>.filled(2, "Knee end") + on_tray
  expect tab.texts(css(".glued .section")) == on_tray
  tab.click("Undo")
  record_dissolved(tab, 6)
  expect rows(tab) == "Whole Hip A+B+C Shaft D+E+F+H Knee I J K Loose G"
}
