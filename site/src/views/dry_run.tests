import test_tabs { BrowserTab, css, open_tab, wait }
import ./hands { choose, move_up }

with test_tabs

fn lie_together(tab: BrowserTab, letters: Str) -> Bool {
  places = letters.bytes.map(
    letter => tab.attribute(css(".laid-out:has([data-letter={Char(letter)}])"), "style")
  )
  places.all(place => place == places[0])
}

test "a dry run stops at the lockout, and reaches the end once that's solved" {
  tab = open_tab("/")
  expect tab.texts(css(".dry-run .shut-out")) == ["F"]
    and tab.texts(css(".dry-run .loose")) == ["G"]
  expect not lie_together(tab, "AB")
  tab.click("Dry run")
  wait(20s)
  expect tab.is_visible("Stop! Step 3 shuts out Butterfly wedge (F).")
  expect lie_together(tab, "ABC") and lie_together(tab, "DE") and not lie_together(tab, "DF")

  move_up(tab, "F")
  choose(tab, "G", "Add to the outline")
  tab.click("Dry run")
  wait(20s)
  expect lie_together(tab, "ABCDEFGHIJK")
  expect tab.count(css(".step.glued")) == 0
}

test "Pause and the slider both stop a dry run" {
  tab = open_tab("/")
  tab.click("Dry run")
  tab.click("Pause")
  wait(5s)
  expect tab.value("Steps tried") == "1"
  tab.click("Dry run")
  tab.type("Steps tried", "1")
  wait(5s)
  expect tab.is_visible("1. Glue Greater trochanter (B) to Femoral head (A).")
  tab.type("Steps tried", "8")
  expect tab.value("Steps tried") == "3"
}

test "fragments that are really glued lie together from the start" {
  tab = open_tab("/")
  tab.click("Mark glued: step 7")
  expect lie_together(tab, "IJ") and not lie_together(tab, "IK")
  expect tab.count(css(".dry-run .glue-line")) == 1
}

test "starting over ends a dry run" {
  tab = open_tab("/")
  tab.click("Dry run")
  tab.click("Specimen")
  tab.click("Start over with the sample…")
  tab.click("Clear it")
  wait(5s)
  expect tab.value("Steps tried") == "0"
}
