import test_tabs { css, open_tab }
import ./hands { drag_above, drag_into, hold_over, move_up, sample_rows }

with test_tabs

test "dragging the wedge above the mid shaft solves the lockout, and Undo brings it back" {
  tab = open_tab("/")
  expect hands.rows(tab) == sample_rows and tab.is_disabled("Undo")
  drag_above(tab, "F", "E")
  expect hands.rows(tab) == "Whole Hip A B C Shaft D F E H Knee I J K Loose G"
  expect tab.count(css(".problem")) == 0
  tab.click("Undo")
  expect hands.rows(tab) == sample_rows
  expect tab.texts(css(".warned h3")) == ["Step 3"]
  expect tab.texts(css("[data-row=F] .badge")) == ["Shut out by step 3"]
  tab.press("ctrl+shift+z")
  expect tab.count(css(".problem")) == 0
}

test "pieces are dragged from the tray and back, and a subassembly into another" {
  tab = open_tab("/")
  tab.resize(1400, 1000)
  drag_into(tab, "G", "group-1")
  expect tab.texts(css("#step-3 .problem"))
    == ["This step joins pieces with no shared break. No fitting note says that G touches A+B+C."]
  drag_into(tab, "A", "tray")
  drag_into(tab, "G", "bone")
  drag_into(tab, "group-1", "group-2")
  expect hands.rows(tab) == "Whole Shaft D E F H Hip B C Knee I J K G Loose A"
  expect tab.texts(css("#step-5 .section")) == ["Shaft"]
  expect tab.texts(css("#step-4 .section")) == ["Hip end"]
  drag_above(tab, "A", "bone")
  expect hands.rows(tab).starts_with("Whole A Shaft")
}

test "a drag that's canceled, or of a top row, changes nothing" {
  tab = open_tab("/")
  tab.resize(1400, 1000)
  hold_over(tab, "F", "E", 1.0)
  tab.press("escape")
  tab.pointer_up()
  drag_into(tab, "tray", "group-1")
  drag_into(tab, "bone", "tray")
  expect hands.rows(tab) == sample_rows and tab.is_disabled("Undo")
}

test "a move by the keys is saved, and another tab's move can't be undone" {
  (tab, other) = (open_tab("/"), open_tab("/"))
  move_up(tab, "F")
  move_up(other, "B")
  expect tab.is_disabled("Undo")
  tab.reload()
  expect hands.rows(tab) == "Whole Hip B A C Shaft D F E H Knee I J K Loose G"
}

test "Alt+Shift+Left moves only a row that has a subassembly to leave" {
  tab = open_tab("/")
  tab.click(hands.row("A"))
  tab.press("up")
  tab.press("alt+shift+left")
  expect hands.rows(tab) == sample_rows and tab.is_disabled("Undo")
  tab.click(hands.row("C"))
  for _ in 0..2 { tab.press("alt+shift+left") }
  expect hands.rows(tab) == sample_rows and tab.texts(css("#step-2 .section")) == ["Whole bone"]
  tab.click("Undo")
  expect tab.texts(css("#step-2 .section")) == ["Hip end"] and tab.is_disabled("Undo")
}

test "a row that's dropped just above the tray goes to the bottom of the outline" {
  tab = open_tab("/")
  tab.resize(1400, 1000)
  drag_above(tab, "group-1", "tray")
  expect hands.rows(tab) == "Whole Shaft D E F H Knee I J K Hip A B C Loose G"
}

test "a long name leaves its row's letter showing, on a wide screen and on a phone" {
  tab = open_tab("/")
  tab.click("Fitting notes")
  tab.click("Rename Mid shaft (E)")
  tab.type("Name", "Mid shaft with the fourth trochanter, medial side")
  tab.press("enter")
  around_letter = css(".rows *", showing: "(E)")
  for width in [1400, 360] {
    tab.resize(width, 1000)
    expect tab.count(around_letter) > 0 and not tab.overflows_horizontally(around_letter)
  }
}
