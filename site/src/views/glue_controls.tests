import test_tabs { BrowserTab, css, open_tab }
import ./hands { drag_into, move_up, record_dissolved, rows }

with test_tabs

test "glued pieces are dragged as one until the join is dissolved" {
  tab = open_tab("/")
  tab.resize(1400, 1000)
  tab.click("Mark glued: step 1")
  drag_into(tab, "A", "tray")
  tab.reload()
  expect rows(tab) == "Whole Hip C Shaft D E F H Knee I J K Loose G A+B"
  expect tab.texts(css(".step.glued .section")) == ["Loose tray"]
  tab.click("Dissolve: step 8")
  tab.click("Cancel")
  expect rows(tab).ends_with("G A+B")
  record_dissolved(tab, 8)
  expect rows(tab).ends_with("G A B")
}

test "a step waits for those that make its sides" {
  tab = open_tab("/")
  expect tab.texts(css("#step-6 .waiting")) == ["After steps 2 and 5"]
  tab.click("Mark glued: step 1")
  tab.click("Mark glued: step 2")
  expect tab.texts(css("#step-6 .waiting")) == ["After step 5"]
  expect tab.count(css("#step-6 button")) == 0
}

test "gluing a lockout takes a second thought" {
  tab = open_tab("/")
  tab.click("Mark glued: step 3")
  expect tab.is_visible("This shuts out Butterfly wedge (F)")
  tab.press("escape")
  expect tab.count(css(".step.glued")) == 0
  tab.click("Mark glued: step 3")
  tab.click("It's glued anyway")
  expect tab.texts(css(".glued .problem strong")) == ["This step has shut out Butterfly wedge (F)."]
}

test "Undo never pulls a glued join apart, and works again once that's dissolved" {
  tab = open_tab("/")
  move_up(tab, "F")
  tab.click("Mark glued: step 1")
  tab.click("Mark glued: step 3")
  tab.click("Undo")
  expect tab.has_text(css(".toast"), "Step 3 is glued")
  expect rows(tab).starts_with("Whole Hip A+B C Shaft D+F E H")
  record_dissolved(tab, 3)
  tab.click("Undo")
  expect rows(tab).starts_with("Whole Hip A+B C Shaft D E F H")
}

test "fragments stay together while a later join holds them both" {
  tab = open_tab("/")
  tab.click("Mark glued: step 1")
  tab.click("Mark glued: step 2")
  record_dissolved(tab, 1)
  expect tab.has_text(css(".toast"), "A later join still holds")
  expect rows(tab).starts_with("Whole Hip A+B+C Shaft")
  record_dissolved(tab, 1)
  expect rows(tab).starts_with("Whole Hip A B C Shaft")
}

test "a step that another tab rearranges during the question isn't glued" {
  (tab, other) = (open_tab("/"), open_tab("/"))
  tab.click("Mark glued: step 3")
  move_up(other, "F")
  tab.click("It's glued anyway")
  expect rows(tab).contains("Shaft D F E H")
}

test "subassemblies that are glued together outlast a move of something else" {
  tab = open_tab("/")
  move_up(tab, "F")
  for number in 1..=6 { tab.click("Mark glued: step {number}") }
  move_up(tab, "K")
  expect tab.texts(css(".glued .section")).join(", ")
    == "Hip end, Hip end, Shaft, Shaft, Shaft, Whole bone"
  record_dissolved(tab, 6)
  expect rows(tab) == "Whole Hip A+B+C Shaft D+E+F+H Knee I K J Loose G"
}

test "a step is headed by the subassembly that its rows are shown in" {
  tab = open_tab("/")
  move_up(tab, "F")
  for number in 1..=6 { tab.click("Mark glued: step {number}") }
  record_dissolved(tab, 2)
  expect rows(tab).starts_with("Whole Hip A+B C+D+E+F+H Knee")
  expect tab.texts(css("#step-6 .instruction")) == ["Glue C+D+E+F+H to A+B."]
  expect tab.texts(css("#step-6 .section")) == ["Hip end"]
}
