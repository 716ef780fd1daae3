import test_tabs { BrowserTab, css, open_tab }
import ../rules/notation { read_specimen }
import ./hands { open_on, stored_text }

with test_tabs

fn meeting(tab: BrowserTab) -> Text { tab.texts(css(".meeting")).join("") }

test "the map names the contacts that don't meet" {
  tab = open_tab("/")
  tab.click("Fitting notes")
  expect meeting(tab) == "Every noted contact meets in the sketch."
  for (field, typed) in [("K touches", "neck"), ("A touches", "upper")] {
    tab.type(field, typed)
    tab.press("enter")
  }

  expect meeting(tab) == "Noted as touching, but not meeting in the sketch: A–D, C–K."
  expect tab.count(css("line.unmet")) == 2
}

fn fit_it(tab: BrowserTab) {
  tab.click("Fit the sketch")
  tab.click("Move the letters")
}

fn diagrams_with_a_break(tab: BrowserTab) -> Size {
  tab.click("Workshop manual")
  tab.count(css(".diagram:has(.glue-line)"))
}

test "after a yes, each step of a chain draws its break" {
  set_time_limit(120s)  // A fit is a search of two seconds or so.
  tab = open_on(read_specimen("ABCDEFGH|", "AB BC CD DE EF FG GH", traps: "CAB"))
  (saved, wording) = (stored_text(tab), css(".step :is(p, small)"))
  manual = tab.texts(wording)
  expect diagrams_with_a_break(tab) == 1
  tab.click("Fitting notes")
  notes = tab.texts(css(".notebook"))
  tab.click("Fit the sketch")
  tab.click("Cancel")
  expect stored_text(tab) == saved

  fit_it(tab)
  expect meeting(tab) == "Every noted contact meets in the sketch."
  expect tab.texts(css(".notebook")) == notes and tab.is_disabled("Undo")
  expect diagrams_with_a_break(tab) == 7
  tab.reload()
  expect diagrams_with_a_break(tab) == 7 and tab.texts(wording) == manual

  tab.click("Fitting notes")
  fitted = tab.attribute(css(".fitting-map line:first-of-type"), "x1")
  tab.press_in("Place A with the arrow keys", "right")
  expect tab.attribute(css(".fitting-map line:first-of-type"), "x1") != fitted
}

test "five fragments that all touch can't be drawn flat, and the map says so" {
  set_time_limit(120s)  // It fits twice, and a fit takes two seconds or so.
  tab = open_on(read_specimen("ABCDEFGH|", "AB BC CD DE EF FG GH"))
  tab.click("Fitting notes")
  fit_it(tab)
  for pair in "AC AD AE BD BE CE".words() {
    tab.type("{pair[..1]} touches", "({pair[1..]})")
    tab.press("enter")
  }

  expect tab.count(css(".fitting-map line")) == 13
  fit_it(tab)
  expect meeting(tab).starts_with("Noted as touching, but not meeting in the sketch: ")
  expect meeting(tab).split_text("–").list().size == 2 and tab.count(css("line.unmet")) == 1
}

test "it says so when there's no better fit" {
  tab = open_tab("/")
  tab.click("Fitting notes")
  fit_it(tab)
  expect tab.has_text(css(".toast"), "no letter has moved")
}
