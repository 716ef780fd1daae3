import test_tabs { css, open_blank_tab, open_tab, wait }
import ./rules/fragment { Fragment }
import ./rules/manual { steps_of }
import ./rules/notation { read_specimen }
import ./rules/sample { femur }
import ./views/hands { chipped_femur, choose, drag_above, open_on, row, rows, store_bench, verdict }

with test_tabs

test "README.md's example goes from the sample's lockout to the whole bone" {
  set_time_limit(120s)  // It plays a whole dry run, and then glues ten steps.
  tab = open_tab("/")
  expect verdict(tab) == ["Step 3 shuts out Butterfly wedge (F)."]
  drag_above(tab, "F", "E")
  expect verdict(tab) == ["The order works so far, with 1 fragment still on the tray."]
  expect tab.is_visible(css(".verdict.sound"))
  choose(tab, "G", "Add to the outline")
  expect verdict(tab) == ["The order works. You've glued 0 of 10 joins."]
  tab.click("Dry run")
  wait(20s)
  expect tab.value("Steps tried") == "10"
  for number in 1..=10 { tab.click("Mark glued: step {number}") }
  expect verdict(tab) == ["Every join is glued. The bone is whole again."]
}

test "the page fits a phone, where a finger can drag a row" {
  tab = open_blank_tab()
  tab.add_touch_screen()
  tab.resize(360, 800)
  tab.visit("/")
  tab.finger_down(row("F"), 60.0, 14.0)
  wait(1s)
  tab.finger_move(row("E"), 60.0, 1.0)
  tab.finger_up()
  expect rows(tab).contains("D F E H")
  expect not tab.overflows_horizontally(css("html"))
  tab.click("Fitting notes")
  expect not tab.overflows_horizontally(css("html"))
}

test "nothing on the page cuts off a letter, however long its name or deep its row" {
  set_time_limit(120s)  // It lays out long names and deep rows at two widths.
  (name, depth) = each(("W".repeat(60), 0), ("Wide ".repeat(11) + "wedge", 8), ("Wedge", 25))

  // F is shut out, so its row has a badge too.
  var named = femur()
  named.set_fragment(5, Fragment { name, spot: named.fragments[5].spot })
  for _ in 0..depth { named.rearrange(:wrap(:fragment(5), "Inner")) }

  tab = open_on(named)
  around_letter = css(
    ":is(.rows, .verdict, .step, .fragment, [role=listbox]) *, .fragment, [role=listbox]",
    showing: "(F)",
  )
  for width in [1400, 360] {
    tab.resize(width, 2400)
    tab.click("Workshop manual")
    tab.click(row("F"))
    expect not tab.overflows_horizontally(around_letter)
    tab.click("Fitting notes")
    tab.type("This fragment", "{name} (F)")

    // A select never says that it overflows. It has room for a long name only if it has grown.
    has_grown = tab.bounding_box("This fragment").height > tab.bounding_box("is joined to").height
    expect has_grown == (name.size == 60)
    tab.type("A touches", "f")
    expect not tab.overflows_horizontally(around_letter)
    offered = tab.bounding_box(css("[role=option]"))
    expect offered.x + offered.width <= F64(width)
    tab.press("escape")
  }
}

test "a glued piece's row shows all of its letters, whatever its size" {
  var chain = read_specimen("ABCDEFGHIJKLMNOPQRSTUVWXYZ|", "")
  tab = open_tab("/")
  for id in 1..26 {
    chain.add_contact(id - 1, id)
    chain.mark_glued(steps_of(chain.plan)[id - 1])
    if id + 1 is not 3 | 16 | 26 { continue }
    store_bench(tab, chain)
    for width in [1400, 360] {
      tab.resize(width, 1000)
      expect not tab.overflows_horizontally(css(".rows *", showing: "A+B+C"))

      // A line that was cut off would add 10 pixels or more.
      all_lines = tab.bounding_box(css(".letters > span")).height
      expect all_lines < tab.bounding_box(css(".letters")).height + 5.0
    }
  }
}

test "a warning leads to its step from the fitting notes too" {
  tab = open_tab("/")
  tab.click("Fitting notes")
  tab.click("Step 3")
  expect tab.is_focused(css("#step-3"))
}

test "the largest specimen gets all of its steps and a hint, and its last rows can be dragged" {
  var shattered = chipped_femur(all_touching: 0)
  for id in 11..26 { shattered.rearrange(:wrap(:fragment(id), "Chips")) }

  tab = open_on(shattered)
  expect tab.count(css(".step")) == 24
  tab.click("Hint")
  expect tab.is_visible("Move Butterfly wedge (F) just above Mid shaft (E).")
  tab.resize(1400, 1000)
  tab.click(row("A"))
  tab.press("end")
  drag_above(tab, "Z", "X")
  expect tab.texts(css("#step-22 .instruction")) == ["Glue Chip (X) to Chip (Z)."]
  tab.click("Fitting notes")
  expect tab.is_visible("Every letter from A to Z is in use.")
}

test "clicking and typing at random breaks nothing" {
  set_time_limit(120s)  // The random steps take about a quarter of a minute.
  open_tab("/").run_random_steps(120)
}
