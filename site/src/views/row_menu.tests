import json
import test_tabs { css, open_tab }
import ../rules/notation { read_specimen }
import ./hands { choose, rows, sample_rows, store_bench, stored_text }

with test_tabs

test "the menu moves a row without any dragging" {
  tab = open_tab("/")
  choose(tab, "G", "Add to the outline")
  choose(tab, "G", "Move up")
  choose(tab, "G", "Move into the subassembly above")
  expect tab.texts(css("#step-6 .instruction")) == ["Glue Outer flake (G) to D+E+F+H."]
  choose(tab, "E", "Move down")
  choose(tab, "A", "Move out of its subassembly")
  choose(tab, "J", "Put on the tray")
  expect rows(tab) == "Whole Hip B C A Shaft D F E H G Knee I K Loose J"
}

test "a subassembly is made around a row, renamed and ungrouped" {
  tab = open_tab("/")
  choose(tab, "E", "Put in a new subassembly…")
  tab.type("Name", "Splint")
  tab.click("Add")
  choose(tab, "F", "Move into the subassembly above")
  choose(tab, "group-4", "Rename…")
  tab.type("Name", " Core ")
  tab.press("enter")
  expect tab.texts(css("#step-4 .instruction")) == ["Glue Core (E+F) to Upper shaft (D)."]
  expect tab.count(css(".warned")) == 0
  choose(tab, "group-4", "Ungroup")
  expect tab.texts(css(".warned h3")) == ["Step 3"]
}

test "a loose row's new subassembly goes at the bottom of the outline, as one move" {
  tab = open_tab("/")
  choose(tab, "G", "Put in a new subassembly…")
  tab.type("Name", "Flake")
  tab.click("Add")
  expect rows(tab) == "Whole Hip A B C Shaft D E F H Knee I J K Flake G Loose"
  expect tab.texts(css("#step-10 .instruction"))
    == ["Glue Outer flake (G) to the piece from step 9."]
  expect tab.texts(css("#step-10 .breaks")) == ["Along E–G, F–G, H–G"]
  tab.click("Undo")
  expect rows(tab) == sample_rows and tab.is_disabled("Undo")
}

test "a subassembly needs a name, and one that's abandoned leaves nothing behind" {
  tab = open_tab("/")
  tab.click("New subassembly")
  tab.type("Name", "Half")
  tab.press("escape")
  expect tab.is_disabled("Undo")
  tab.click("New subassembly")
  expect tab.is_disabled("Add")
  tab.type("Name", "Chips")
  tab.click("Add")
  expect rows(tab).ends_with("K Chips Loose G")
}

test "an arrow does what the menu's item does, and nothing if there's no such item" {
  set_time_limit(120s)  // Each run moves seven rows in two ways.
  nudge = Nudge.all[each(0..Nudge.all.size)]
  arrow = ["up", "down", "right", "left"][Int(nudge)]

  // It has a first and a last row in the outline, in a subassembly and on the tray.
  start = read_specimen("A(BC)D|EF", "")
  tab = open_tab("/")
  for id in ["A", "B", "C", "D", "E", "F", "group-1"] {
    store_bench(tab, start)
    hands.open_menu(tab, id)
    if tab.is_visible(nudge.label) { tab.click(nudge.label) } else { tab.press("escape") }
    by_menu = stored_text(tab)

    store_bench(tab, start)
    tab.click(hands.row(id))
    tab.press("alt+shift+{arrow}")
    expect stored_text(tab) == by_menu
    expect tab.is_disabled("Undo") == (by_menu == json.encode(start))
  }
}
