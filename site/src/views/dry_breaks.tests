import test_tabs { BrowserTab, css, open_tab }
import ./hands { choose, drag_above, record_dissolved, rows, verdict }

with test_tabs

fn dry_names(tab: BrowserTab) -> List<Text> { tab.texts(css(".dry-breaks strong")) }

fn glued_names(tab: BrowserTab) -> List<Text> { tab.texts(css(".late-joins strong")) }

fn open_with_dry_hip() -> BrowserTab {
  tab = open_tab("/")
  for number in 1..=2 { tab.click("Mark glued: step {number}") }
  expect tab.count(css(".inner-breaks")) == 0
  record_dissolved(tab, 1)
  tab
}

fn expect_hip_in_one_piece(tab: BrowserTab) {
  expect rows(tab) == "Whole Hip A+B+C Shaft D E F H Knee I J K Loose G"
  expect tab.count(css(".step")) == 8
  expect verdict(tab) == ["Step 2 shuts out Butterfly wedge (F)."]
}

test "a dry break is glued and dissolved by itself, and changes no row, step or warning" {
  tab = open_with_dry_hip()
  steps = tab.texts(css(".step"))
  expect_hip_in_one_piece(tab)
  expect tab.is_visible("Dry breaks") and dry_names(tab) == ["A–B"]
  expect tab.is_visible("Femoral head (A) and Greater trochanter (B)")

  tab.click("Mark glued: A–B")
  expect tab.is_focused(css(".inner-breaks"))
  for is_reloaded in [false, true] {
    if is_reloaded { tab.reload() }
    expect_hip_in_one_piece(tab)
    expect tab.texts(css(".step")) == steps
    expect not tab.is_visible("Dry breaks") and glued_names(tab) == ["A–B"]
  }

  tab.click("Dissolve: A–B")
  expect tab.is_visible("It holds B to A. Every other join stays glued.")
  tab.click("Cancel")
  expect glued_names(tab) == ["A–B"]
  tab.click("Dissolve: A–B")
  tab.click("It's dissolved")
  expect dry_names(tab) == ["A–B"] and glued_names(tab).is_empty()
  expect tab.texts(css(".step")) == steps
}

test "a dry break's glue goes on holding when the other joins are dissolved" {
  tab = open_with_dry_hip()
  tab.click("Mark glued: A–B")
  tab.reload()
  record_dissolved(tab, 1)
  expect rows(tab).starts_with("Whole Hip A+B C Shaft")
  expect tab.texts(css("#step-1.glued .breaks")) == ["Along A–B"]
  expect tab.is_visible("Mark glued: step 2") and tab.count(css(".inner-breaks")) == 0
}

test "a break isn't dry once its fragments have come apart" {
  tab = open_with_dry_hip()
  record_dissolved(tab, 1)
  expect tab.count(css(".inner-breaks")) == 0
}

test "a contact that's noted late is dry, on the tray too, until it's removed" {
  set_time_limit(120s)  // It drags, glues and draws the notes twice.
  tab = open_tab("/")
  drag_above(tab, "F", "E")
  for number in 3..=5 { tab.click("Mark glued: step {number}") }
  tab.click("Fitting notes")
  tab.type("F touches", "h")
  tab.press("enter")
  tab.click("Workshop manual")
  expect dry_names(tab) == ["F–H"]
  choose(tab, "D", "Put on the tray")
  expect rows(tab).ends_with("Loose G D+E+F+H") and dry_names(tab) == ["F–H"]

  tab.click("Fitting notes")
  tab.press_in("F touches", "backspace")
  tab.click("Remove")
  tab.click("Workshop manual")
  expect tab.count(css(".inner-breaks")) == 0
}

test "a break is printed, whether it's dry or was glued afterward" {
  tab = open_with_dry_hip()
  tab.set_printing(true)
  expect dry_names(tab) == ["A–B"] and not tab.is_visible("Mark glued: A–B")
  tab.set_printing(false)
  tab.click("Mark glued: A–B")
  tab.set_printing(true)
  expect tab.is_visible("Glued afterward") and glued_names(tab) == ["A–B"]
}

test "the list goes when the bench is cleared" {
  tab = open_with_dry_hip()
  for label in ["Specimen", "Start one of your own…", "Clear it", "Workshop manual"] {
    tab.click(label)
  }

  expect tab.count(css(".inner-breaks")) == 0
}
