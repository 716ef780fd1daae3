import test_tabs { BrowserTab, css, open_tab }

with test_tabs

fn meeting(tab: BrowserTab) -> Text { tab.texts(css(".meeting")).join("") }

test "the map names the contacts that don't meet" {
  tab = open_tab("/")
  tab.click("Fitting notes")
  expect meeting(tab) == "Every noted contact meets in the sketch."
  for (field, typed) in [("K touches", "neck"), ("A touches", "upper")] {
    tab.type(field, typed)
    tab.press("enter")
  }

  expect meeting(tab) == "Noted as touching, but not meeting in the sketch: A–D, C–K."
  expect tab.count(css("line.unmet")) == 2
}
