import random
import test_tabs { BrowserTab, css, open_tab }
import ../rules/bones { tangle }
import ../rules/notation { read_specimen }
import ./hands { move_up, open_on, proposed_rows, rows }

with test_tabs

const sample_rows = "Whole Hip A B C Shaft D E F H Knee I J K Loose G"

// Returns the answer's heading, and then its sentences and the items of its list.
fn find(tab: BrowserTab) -> List<Text> {
  tab.click("Find an order")
  tab.texts(css(".answer :is(h2, p:not(.hint), li)"))
}

fn accept_order(tab: BrowserTab, steps: Int) {
  tab.click("Accept")
  expect tab.count(css(".step")) == steps and tab.count(css(".finding")) == 0
  expect not tab.is_visible(css(".answer"))
}

test "a proposal changes nothing until it's accepted, and one Undo takes it back" {
  tab = open_tab("/")
  expect find(tab) == [
    "Proposed order",
    "It has 10 steps and no warnings.",
    "It takes Outer flake (G) from the tray.",
    "It keeps Hip end, Shaft and Knee end.",
  ]

  solved = "Whole Hip A B C Shaft D F E H Knee I J K G Loose"
  expect proposed_rows(tab) == solved and tab.is_focused(css(".answer"))
  tab.click("Decline")
  expect not tab.is_visible(css(".answer")) and tab.is_focused("Find an order")
  expect rows(tab) == sample_rows and tab.is_disabled("Undo")
  expect tab.stored(:unsent, "bench") is none

  _ = find(tab)
  accept_order(tab, 10)
  expect rows(tab) == solved
  expect find(tab)
    == ["Your order already works", "It has no warnings, and there's nothing more to place."]
  tab.click("Undo")
  expect rows(tab) == sample_rows and tab.is_disabled("Undo")
  expect tab.texts(css(".finding p")) == ["Step 3 shuts out Butterfly wedge (F)."]
  tab.click("Redo")
  expect rows(tab) == solved
}

test "Undo can't take back an accepted order while one of its new steps is glued" {
  tab = open_tab("/")
  _ = find(tab)
  accept_order(tab, 10)
  tab.click("Mark glued: step 3")
  tab.click("Undo")
  expect tab.has_text(css(".toast"), "Step 3 is glued, and that order has no such step.")
}

test "it adds a subassembly where two ends have to be glued before they meet" {
  tab = open_on(read_specimen("|ABCD", "AB BC CD", traps: "ABC DBC"))
  expect find(tab)[2..] == [
    "It takes Chip (A), Chip (B), Chip (C) and Chip (D) from the tray.",
    "It adds Subassembly 1.",
  ]

  accept_order(tab, 3)
  expect tab.texts(css(".step .breaks")) == ["Along A–B", "Along C–D", "Along B–C"]
}

test "any change withdraws the answer, and undoing it doesn't bring that back" {
  (tab, other) = (open_tab("/"), open_tab("/"))
  for changer in [tab, other] {
    _ = find(tab)
    expect tab.is_visible(css(".answer"))
    move_up(changer, "C")
    expect not tab.is_visible(css(".answer"))
    changer.click("Undo")
    expect not tab.is_visible(css(".answer"))
  }

  _ = find(tab)
  tab.click("Fitting notes")
  expect tab.is_visible("Accept")
  hands.add_fragment(tab, "Chip")
  expect not tab.is_visible("Accept")
}

test "there's nothing to ask about on an empty bench" {
  expect open_on(read_specimen("|", "")).is_disabled("Find an order")
}

test "it says that it doesn't know when a large tangle is too much for it" {
  set_time_limit(120s)
  var rng = random.new(4)
  tab = open_on(tangle(edit rng, 26, 0.12 + rng.float() * 0.2, rng.between(9, 60)))
  expect find(tab)[0] == "It doesn't know whether an order works"
  expect not tab.is_visible("Accept")
}
