import test_tabs { BrowserTab, css, open_tab }
import ./hands { choose, remove_trap, rows, store_text, stored_text, verdict }

with test_tabs

test "the verdict lists each warning, and leads to its step" {
  tab = open_tab("/")
  choose(tab, "H", "Put on the tray")
  expect verdict(tab)
    == ["Step 3 shuts out Butterfly wedge (F).", "Step 8 joins pieces with no shared break."]
  tab.click("Step 8")
  expect tab.is_focused(css("#step-8"))
}

test "two hints solve the sample, which is then glued to the end" {
  tab = open_tab("/")
  tab.click("Hint")
  expect tab.is_visible("Move Butterfly wedge (F) just above Mid shaft (E).")
  tab.click("Make this move")
  expect tab.is_visible("The order works so far, with 1 fragment still on the tray.")
  tab.click("Hint")
  expect tab.is_visible("Move Outer flake (G) to the bottom of the outline.")
  tab.click("Make this move")
  for number in 1..=10 {
    expect tab.is_visible("The order works. You've glued {number - 1} of 10 joins.")
    tab.click("Mark glued: step {number}")
  }

  expect tab.is_visible("Every join is glued. The bone is whole again.")
  expect rows(tab) == "Whole A+B+C+D+E+F+G+H+I+J+K Loose"
}

test "a lockout that's glued calls for dissolving, and not for a move" {
  tab = open_tab("/")
  choose(tab, "G", "Add to the outline")
  tab.click("Mark glued: step 3")
  tab.click("It's glued anyway")
  tab.click("Hint")
  expect tab.has_text(css(".findings"), "Dissolve the join")
  expect tab.has_text(css(".suggestion"), "There's no single move")
}

test "a hint fetches the piece that would bridge a gap" {
  tab = open_tab("/")
  hands.move_up(tab, "F")
  choose(tab, "H", "Put on the tray")
  tab.click("Hint")
  expect tab.texts(css(".suggestion p")) == ["Move Lower shaft (H) to the bottom of Knee end."]
}

fn glue_whole_bone() -> BrowserTab {
  tab = open_tab("/")
  hands.move_up(tab, "F")
  choose(tab, "G", "Add to the outline")
  for number in 1..=10 { tab.click("Mark glued: step {number}") }
  tab
}

test "the bone isn't called whole once a join has been dissolved from under a later one" {
  tab = glue_whole_bone()
  hands.record_dissolved(tab, 1)
  expect verdict(tab) == ["The bone is in one piece, but no glue is recorded along A–B."]
  tab.click("Mark glued: A–B")
  expect verdict(tab) == ["Every join is glued. The bone is whole again."]
}

test "whichever join is dissolved, the manual or the verdict still names each of its breaks" {
  set_time_limit(120s)  // It reloads the page for each of ten joins.
  tab = glue_whole_bone()
  whole = stored_text(tab) else panic("it was saved")
  for number in 1..=10 {
    along = tab.texts(css("#step-{number} .breaks"))[0]
    hands.record_dissolved(tab, number)
    to_do = tab.texts(css(".step:not(.glued) .breaks, .findings p")).join(" ")
    for name in along.replace("Along ", "").split_text(", ") {
      expect to_do.contains(name)
        or to_do.contains(name.split_text("–").list().reversed().join("–"))
    }

    store_text(tab, whole)
    tab.reload()
  }
}

fn has_hint(tab: BrowserTab) -> Bool { tab.count(css(".suggestion")) > 0 }

test "Undo doesn't bring back a hint, and keeps the focus" {
  tab = open_tab("/")
  sample = rows(tab)
  choose(tab, "K", "Move up")
  tab.click("Hint")
  expect has_hint(tab) and tab.is_focused("Make this move")
  choose(tab, "G", "Add to the outline")
  moved = rows(tab)
  expect not has_hint(tab)
  tab.press_in("Undo", "enter")
  expect not has_hint(tab) and tab.is_focused("Undo")
  tab.press("enter")
  expect rows(tab) == sample
  for _ in 0..2 { tab.click("Redo") }
  expect rows(tab) == moved and not has_hint(tab)

  for _ in 0..2 { tab.click("Undo") }
  tab.click("Hint")
  tab.click("Mark glued: step 7")
  hands.record_dissolved(tab, 7)
  expect not has_hint(tab)
  tab.click("Hint")
  expect has_hint(tab) and tab.is_focused("Make this move")
}

test "an open hint moves on to the tray once the lockout's trap is removed" {
  tab = open_tab("/")
  tab.click("Hint")
  expect tab.texts(css(".suggestion p")) == ["Move Butterfly wedge (F) just above Mid shaft (E)."]
  remove_trap(tab, "F can't go in once D and E are joined.")
  expect tab.texts(css(".suggestion p")) == ["Move Outer flake (G) to the bottom of the outline."]
}
