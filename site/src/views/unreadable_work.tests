import test_tabs { BrowserTab, css, open_tab }
import ./hands { drag_above, move_up, rows, store_text }

with test_tabs

fn open_with_unreadable(saved: Str) -> BrowserTab {
  tab = open_tab("/")
  store_text(tab, saved)
  tab.reload()
  tab
}

fn downloaded(tab: BrowserTab, which: Str = "the copy") -> Text {
  count = tab.downloads().size
  tab.click("Download {which}")
  tab.downloads()[count].text()
}

fn say_discard(tab: BrowserTab, which: Str = "the copy") {
  tab.click("Discard {which}…")
  tab.click("Discard")
}

fn warning_count(tab: BrowserTab) -> Int { tab.count(css(".alert"), showing: "couldn't be read") }

test "the warning and its download outlast a change and a reload, until the copy is discarded" {
  tab = open_with_unreadable("broken")
  expect tab.has_text(css(".alert"), "here is the sample")
  drag_above(tab, "F", "E")
  expect warning_count(tab) == 1 and not tab.has_text(css(".alert"), "here is the sample")
  tab.reload()
  expect downloaded(tab) == "broken" and warning_count(tab) == 1
  say_discard(tab)
  expect warning_count(tab) == 0
  tab.reload()
  expect warning_count(tab) == 0 and rows(tab).contains("D F E H")
}

test "the copy is kept exactly, through a download, a change of mind and another specimen" {
  saved = each("", " \{\"title\": \"Épiphyse 🦴\",\r\n\t")
  tab = open_with_unreadable(saved)
  expect downloaded(tab) == saved
  for label in ["Discard the copy…", "Cancel", "Specimen", "Start one of your own…", "Clear it"] {
    tab.click(label)
  }

  tab.reload()
  expect downloaded(tab) == saved
}

test "a copy that's discarded before any change doesn't come back, here or in another tab" {
  tab = open_with_unreadable("broken")
  other = open_tab("/")
  expect warning_count(other) == 1
  say_discard(tab)
  expect warning_count(tab) == 0 and warning_count(other) == 0
  move_up(other, "F")
  tab.reload()
  expect warning_count(tab) == 0 and tab.stored_keys(:unsent) == ["bench"]
}

test "each copy is offered and discarded by itself, even one that the page used to hide" {
  set_time_limit(120s)  // It makes twelve copies, and downloads them all.
  tab = open_tab("/")
  tab.store(:unsent, "bench.unread", "broken 1")
  for number in 2..=12 {
    store_text(tab, "broken {number}", is_heard: number % 2 == 1)
    move_up(tab, if rows(tab).contains("A B") { "B" } else { "A" })
    expect warning_count(tab) == number
  }

  expect downloaded(tab, which: "copy 1") == "broken 1"
  say_discard(tab, which: "copy 1")
  tab.reload()
  expect warning_count(tab) == 11
  for number in 1..=11 {
    // Chromium allows a page only ten downloads in a burst.
    if number == 6 { tab.reload() }
    expect downloaded(tab, which: "copy {number}") == "broken {number + 1}"
  }
}

test "discarding a copy that filled the storage saves the work that's on the bench" {
  tab = open_with_unreadable("x".repeat(3_000_000))
  move_up(tab, "F")
  expect downloaded(tab).size == 3_000_000
  say_discard(tab)
  tab.reload()
  expect warning_count(tab) == 0 and rows(tab).contains("D F E H")
}
