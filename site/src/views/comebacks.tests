// Whatever a change has put away stays away when the bench is changed back, and only her own press
// gives it the focus.
import test_tabs { BrowserTab, css, open_tab }
import ../rules/notation { read_specimen }
import ../rules/sample { femur }
import ./hands { move_up, open_menu, record_dissolved, store_bench }

with test_tabs

table Offer | selector: Str {
  hint      | ".suggestion"
  answer    | ".answer"
  row_menu  | "[role=menu]"
  renaming  | "dialog"
}

fn Offer.open(self, tab: BrowserTab) {
  match self {
    :hint => tab.click("Hint")
    :answer => tab.click("Find an order")
    :row_menu => open_menu(tab, "G")
    :renaming => for label in ["Fitting notes", "Rename Outer flake (G)"] { tab.click(label) }
  }
}

fn Offer.is_shown(self, tab: BrowserTab) -> Bool { tab.is_visible(css(@selector)) }

test "nothing comes back with a fragment that another tab had removed" {
  set_time_limit(120s)  // Its runs share the machine, and each has its own browser tab.
  offer = Offer.all[each(0..Offer.all.size)]
  tab = open_tab("/")
  offer.open(tab)
  expect offer.is_shown(tab)

  var lacking = femur()
  lacking.remove_fragment(6)
  for work in [lacking, femur()] {
    store_bench(tab, work)
    expect not offer.is_shown(tab)
  }

  offer.open(tab)
  expect offer.is_shown(tab)
}

test "no hint or answer comes back after a change and its opposite" {
  set_time_limit(120s)  // It makes six changes, and takes each one back.
  tab = open_tab("/")
  for offer in [Offer.hint, :answer] {
    offer.open(tab)
    move_up(tab, "K")
    tab.press("alt+shift+down")
    expect not offer.is_shown(tab) and tab.is_focused(css("[role=tree]"))

    offer.open(tab)
    tab.click("Undo")
    tab.click("Redo")
    expect not offer.is_shown(tab)

    offer.open(tab)
    tab.click("Mark glued: step 7")
    record_dissolved(tab, 7)
    expect not offer.is_shown(tab) and tab.is_focused("Mark glued: step 7")
  }
}

test "an open hint follows the notes without taking the focus" {
  tab = hands.open_on(read_specimen("AB|C", "AB"))
  tab.click("Hint")
  expect tab.has_text(css(".suggestion"), "There's no single move")
  expect tab.is_focused(css(".verdict"))
  tab.focus("Find an order")
  store_bench(tab, read_specimen("AB|C", "AB BC"))
  expect tab.is_visible("Make this move") and tab.is_focused("Find an order")
}
