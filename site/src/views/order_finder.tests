import random
import test_tabs { BrowserTab, css, open_tab }
import ../rules/bones { tangle }
import ../rules/fragment { Fragment, letter }
import ../rules/manual { steps_of }
import ../rules/notation { read_specimen }
import ../rules/sample { femur }
import ./hands {
  find, move_up, open_on, proposed_rows, rows, sample_rows, sample_with, stored_text, verdict,
}

with test_tabs

fn accept_order(tab: BrowserTab, steps: Int) {
  tab.click("Accept")
  expect tab.count(css(".step")) == steps and tab.count(css(".finding")) == 0
  expect not tab.is_visible(css(".answer"))
}

test "a proposal changes nothing until it's accepted, and one Undo takes it back" {
  tab = open_tab("/")
  expect find(tab) == [
    "Proposed order",
    "It has 10 steps and no warnings.",
    "It takes Outer flake (G) from the tray.",
    "It keeps Hip end, Shaft and Knee end.",
  ]

  solved = "Whole Hip A B C Shaft D F E H Knee I J K G Loose"
  expect proposed_rows(tab) == solved and tab.is_focused(css(".answer"))
  tab.click("Decline")
  expect not tab.is_visible(css(".answer")) and tab.is_focused("Find an order")
  expect rows(tab) == sample_rows and tab.is_disabled("Undo")
  expect stored_text(tab) is none

  _ = find(tab)
  accept_order(tab, 10)
  expect rows(tab) == solved
  expect find(tab)
    == ["Your order already works", "It has no warnings, and there's nothing more to place."]
  tab.click("Undo")
  expect rows(tab) == sample_rows and tab.is_disabled("Undo")
  expect verdict(tab) == ["Step 3 shuts out Butterfly wedge (F)."]
  tab.click("Redo")
  expect rows(tab) == solved
}

test "Undo can't take back an accepted order while one of its new steps is glued" {
  tab = open_tab("/")
  _ = find(tab)
  accept_order(tab, 10)
  tab.click("Mark glued: step 3")
  tab.click("Undo")
  expect tab.has_text(css(".toast"), "Step 3 is glued, and that order has no such step.")
}

test "it adds a subassembly where two ends have to be glued before they meet" {
  tab = open_on(read_specimen("|ABCD", "AB BC CD", traps: "ABC DBC"))
  expect find(tab)[2..] == [
    "It takes Chip (A), Chip (B), Chip (C) and Chip (D) from the tray.",
    "It adds Subassembly 1.",
  ]

  accept_order(tab, 3)
  expect tab.texts(css(".step .breaks")) == ["Along A–B", "Along C–D", "Along B–C"]
}

test "any change withdraws the answer, and undoing it doesn't bring that back" {
  set_time_limit(120s)  // Two tabs are redrawn after each change.
  (tab, other) = (open_tab("/"), open_tab("/"))
  for changer in [tab, other] {
    _ = find(tab)
    expect tab.is_visible(css(".answer"))
    move_up(changer, "C")
    expect not tab.is_visible(css(".answer"))
    changer.click("Undo")
    expect not tab.is_visible(css(".answer"))
  }

  _ = find(tab)
  tab.click("Fitting notes")
  expect tab.is_visible("Accept")
  hands.add_fragment(tab, "Chip")
  expect not tab.is_visible("Accept")
}

test "there's nothing to ask about on an empty bench" {
  expect open_on(read_specimen("|", "")).is_disabled("Find an order")
}

test "it says that it doesn't know when a large tangle is too much for it" {
  set_time_limit(120s)  // The search has to use up all of its effort.
  var rng = random.new(4)
  tab = open_on(tangle(edit rng, 26, 0.12 + rng.float() * 0.2, rng.between(9, 60)))
  expect find(tab)[0] == "It doesn't know whether an order works"
  expect not tab.is_visible("Accept")
}

const one_join = "Glue is in the way. An order works once you've dissolved this join:"

test "only the glued lockout is named, and the other joins stay glued" {
  tab = open_tab("/")
  for number in [1, 7, 3] { tab.click("Mark glued: step {number}") }
  tab.click("It's glued anyway")
  glued = stored_text(tab)
  expect find(tab) == ["No order works", one_join, "Step 3 holds E to D."]
  expect stored_text(tab) == glued

  tab.click("Fitting notes")
  tab.click(css(".answer .link"))
  expect tab.is_focused(css("#step-3"))
  hands.record_dissolved(tab, 3)
  _ = find(tab)
  accept_order(tab, 10)
  expect rows(tab) == "Whole Hip A+B C Shaft D F E H Knee I+J K G Loose"
}

test "a step with no warning can be in the way, once another tab has glued it" {
  (tab, other) = (open_on(sample_with("DAC BCD")), open_tab("/"))
  expect find(tab)[3..] == ["It keeps Shaft and Knee end.", "It breaks up Hip end."]
  other.click("Mark glued: step 1")
  other.click("It's glued anyway")
  expect not tab.is_visible(css(".answer"))
  expect find(tab) == ["No order works", one_join, "Step 1 holds B to A."]
  expect tab.is_visible(css("#step-1:not(.warned)"))
}

test "a break that was glued afterward has a link to its row" {
  var work = read_specimen("ABCD|", "AB BC CD", traps: "DBC DAC")
  for at in 0..2 { work.mark_glued(steps_of(work.plan)[at]) }
  work.add_contact(0, 2)
  work.glue_dry_break(work.dry_breaks()[0])
  tab = open_on(work)
  expect find(tab)[1..] == [
    "Glue is in the way. An order works once you've dissolved all of these joins:",
    "Step 2 holds C to A+B.",
    "A–C was glued afterward.",
  ]

  tab.click("A–C")
  expect tab.is_focused(css(".late-joins li"))
}

const conflict = "The traps conflict, even with no glue on. These notes can't all be obeyed, though any fewer of them could:"

test "just the traps that conflict are quoted, with or without glue" {
  tab = open_on(sample_with("DEF EDF"))
  quoted = find(tab)
  expect quoted == [
    "No order works",
    conflict,
    "F can't go in once D and E are joined. It widens toward the marrow, so it won't go in from outside.",
    "D can't go in once E and F are joined.",
    "E can't go in once D and F are joined.",
  ]

  tab.click("Mark glued: step 3")
  tab.click("It's glued anyway")
  expect find(tab) == quoted
}

test "a trap that can't be obeyed for want of a contact says so" {
  expect find(open_on(read_specimen("AB|C", "AB", traps: "CAB")))[1..] == [
    "The traps conflict with the contacts, even with no glue on. This note can't be obeyed:",
    "C can't go in once A and B are joined. No contact links C to those two.",
  ]
}

test "it explains how an order with no warnings can have no way forward" {
  expect find(open_on(read_specimen("AB|CD", "AB BC CD", traps: "DBC BCD"))).last()
    == "Your order has no warnings so far, but it leaves no way to add all that's linked to it."
}

test "separate sets are listed, and one that's put on the tray stays there" {
  var work = femur()
  work.remove_contact(7, 8)
  tab = open_on(work)
  expect find(tab) == [
    "No order works",
    "Nothing links the fragments in the outline. No contact is noted between these sets:",
    "A, B, C, D, E, F, G, H",
    "I, J, K",
  ]

  hands.drag_into(tab, "group-3", "tray")
  staying = "It leaves Knee flare (I), Inner condyle (J) and Outer condyle (K) on the tray, with no contact to the rest."
  expect find(tab).has(staying)
  accept_order(tab, 7)
  expect find(tab).has(staying)
}

fn strip_of_wedges(more_traps: Str) -> Bench {
  alphabet = "ABCDEFGHIJKLMNOPQRSTUVWXYZ"
  contacts = "AB "
    + List
      .filled_by(24, at => {
        "{letter(at)}{letter(at + 2)} {letter(at + 1)}{letter(at + 2)}"
      })
      .join(" ")
  traps = "CAB CDE FDE FGH IGH IJK LJK LMN OMN OPQ RPQ RST UST UVW XVW XYZ"
  read_specimen("{alphabet}|", contacts, traps: "{traps} {more_traps}")
}

test "it lifts eight lockouts from the whole alphabet" {
  tab = open_on(strip_of_wedges(""))
  expect tab.count(css(".finding")) == 8
  _ = find(tab)
  accept_order(tab, 25)
}

test "it finds the three traps that conflict in the whole alphabet" {
  expect find(open_on(strip_of_wedges("MNO NMO")))[1..] == [
    conflict,
    "O can't go in once M and N are joined.",
    "M can't go in once N and O are joined.",
    "N can't go in once M and O are joined.",
  ]
}

test "a proposal fits a phone, and cuts off no letter" {
  var named = femur()
  named.set_fragment(6, Fragment { name: "W".repeat(60), spot: named.fragments[6].spot })
  named.set_fragment(5, Fragment { name: "W".repeat(60), spot: named.fragments[5].spot })
  for _ in 0..12 { named.rearrange(:wrap(:fragment(5), "Inner")) }
  tab = open_on(named)
  tab.resize(360, 2400)
  _ = find(tab)
  expect tab.is_visible(css(".answer .letter", showing: "(F)"))
  expect not tab.overflows_horizontally(css(".answer *", showing: "(F)"))
  expect not tab.overflows_horizontally(css("html"))
}
