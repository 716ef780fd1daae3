import json
import test_tabs { css, open_blank_tab, open_tab, wait }
import ./drawing/spots { roomiest_spot }
import ./rules/fragment { Fragment }
import ./rules/sample { femur }
import ./views/hands { drag_above, row, rows }

with test_tabs

test "the page fits a phone, where a finger can drag a row" {
  tab = open_blank_tab()
  tab.add_touch_screen()
  tab.resize(360, 800)
  tab.visit("/")
  tab.finger_down(row("F"), 60.0, 14.0)
  wait(1s)
  tab.finger_move(row("E"), 60.0, 1.0)
  tab.finger_up()
  expect rows(tab).contains("D F E H")
  expect not tab.overflows_horizontally(css("html"))
  tab.click("Fitting notes")
  expect not tab.overflows_horizontally(css("html"))
}

test "a warning leads to its step from the fitting notes too" {
  tab = open_tab("/")
  tab.click("Fitting notes")
  tab.click("Step 3")
  expect tab.is_focused(css("#step-3"))
}

test "the largest specimen gets all of its steps and a hint, and its last rows can be dragged" {
  var shattered = femur()
  for id in 11..26 {
    shattered.set_fragment(id, Fragment {
      name: "Chip",
      spot: roomiest_spot(id, shattered.fragments),
    })

    shattered.add_contact(id, 0)
    shattered.rearrange(:wrap(:fragment(id), "Chips"))
  }

  tab = open_tab("/")
  tab.store(:unsent, "bench", json.encode(shattered))
  expect tab.count(css(".step")) == 24
  tab.click("Hint")
  expect tab.is_visible("Move Butterfly wedge (F) just above Mid shaft (E).")
  tab.resize(1400, 1000)
  tab.click(row("A"))
  tab.press("end")
  drag_above(tab, "Z", "X")
  expect tab.texts(css("#step-22 .instruction")) == ["Glue Chip (X) to Chip (Z)."]
  tab.click("Fitting notes")
  expect tab.is_visible("Every letter from A to Z is in use.")
}

test "clicking and typing at random breaks nothing" {
  set_time_limit(120s)
  open_tab("/").run_random_steps(120)
}
