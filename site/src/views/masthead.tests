import test_tabs { css, open_tab }
import ./hands { add_fragment, drag_into, move_up, rows, verdict }

with test_tabs

test "a specimen of one's own is built up from nothing" {
  tab = open_tab("/")
  move_up(tab, "F")
  tab.click("Specimen")
  tab.click("Start one of your own…")
  tab.click("Clear it")
  expect rows(tab) == "Whole Loose" and tab.is_disabled("Undo")
  expect tab.is_visible("There are no steps to check yet.")
  for (id, name) in [("A", "Top"), ("B", "Bottom")] {
    add_fragment(tab, name)
    drag_into(tab, id, "bone")
  }

  expect verdict(tab) == ["Step 1 joins pieces with no shared break."]
  tab.type("A touches", "b")
  tab.press("enter")
  expect tab.is_visible("The order works. You've glued 0 of 1 join.")
}

test "a saved copy opens with its name, order and glue" {
  tab = open_tab("/")
  move_up(tab, "F")
  tab.click("Mark glued: step 3")
  tab.click("Specimen")
  tab.click("Rename…")
  tab.type("Name", "Old Slowpoke")
  tab.press("enter")
  tab.click("Save a copy")

  other = open_tab("/", browser: "laptop")
  other.add_file("copy.json", "application/json", tab.downloads()[0].body)
  other.type(css("input[type=file]"), "copy.json")
  other.click("Clear it")
  expect rows(other) == "Whole Hip A B C Shaft D+F E H Knee I J K Loose G"
  expect other.is_visible("Old Slowpoke")
}

test "a bad file, or a change of mind, leaves the bench alone" {
  tab = open_tab("/")
  move_up(tab, "F")
  tab.add_file("bad.json", "application/json", "[]".bytes)
  tab.type(css("input[type=file]"), "bad.json")
  expect tab.has_text(css(".toast"), "That file isn't a gluing order")
  tab.click("Specimen")
  tab.click("Start over with the sample…")
  tab.click("Cancel")
  expect rows(tab).contains("D F E H")
}
