import test_tabs { css, open_tab }
import ./views/hands { choose, move_up, record_dissolved, rows, store_text, stored_text, verdict }

with test_tabs

test "Undo and Redo go back and forth through each order and its warnings" {
  tab = open_tab("/")
  var seen: List<(Text, List<Text>)> = [(rows(tab), verdict(tab))]
  for id in ["F", "C", "H"] {
    move_up(tab, id)
    seen.push((rows(tab), verdict(tab)))
  }

  expect seen.map(order => order.1.count(line => line.starts_with("Step "))) == [1, 0, 1, 2]
  expect tab.is_disabled("Redo")
  for order in reverse seen[..3] {
    tab.click("Undo")
    expect (rows(tab), verdict(tab)) == order
  }

  expect tab.is_disabled("Undo")
  for order in seen[1..] {
    tab.click("Redo")
    expect (rows(tab), verdict(tab)) == order
  }

  expect tab.is_disabled("Redo")
  tab.reload()
  expect (rows(tab), verdict(tab)) == seen[3] and tab.is_disabled("Undo")
}

test "a new move, here or in another tab, leaves nothing to redo" {
  (tab, other) = (open_tab("/"), open_tab("/"))
  for mover in [tab, other] {
    move_up(tab, "F")
    tab.click("Undo")
    expect not tab.is_disabled("Redo")
    move_up(mover, "C")
    expect tab.is_disabled("Redo")
  }
}

test "Redo keeps the notes, fragments and glue as they've been changed since" {
  tab = open_tab("/")
  choose(tab, "G", "Add to the outline")
  tab.click("Undo")
  tab.click("Mark glued: step 1")
  hands.remove_trap(tab, "F can't go in once D and E are joined.")
  hands.add_fragment(tab, "Chip")
  tab.type("A touches", "l")
  tab.press("enter")
  tab.click("Redo")
  expect rows(tab) == "Whole Hip A+B C Shaft D E F H Knee I J K G Loose L"
  expect tab.count(css(".traps li")) == 2 and tab.count(css(".fitting-map line")) == 16
}

test "Redo is refused while a join that its order lacks is glued, and can be tried again" {
  tab = open_tab("/")
  move_up(tab, "C")
  tab.click("Undo")
  tab.click("Mark glued: step 1")
  tab.click("Redo")
  expect tab.has_text(css(".toast"), "Step 1 is glued, and that order has no such step.")
  expect rows(tab).starts_with("Whole Hip A+B C Shaft") and tab.is_disabled("Undo")
  record_dissolved(tab, 1)
  expect rows(tab).starts_with("Whole Hip A B C Shaft")
  tab.click("Redo")
  expect rows(tab).starts_with("Whole Hip A C B Shaft")
}

test "undoing a glued piece's move doesn't bring back a join that has been dissolved" {
  tab = open_tab("/")
  tab.click("Mark glued: step 1")
  choose(tab, "A", "Put on the tray")
  record_dissolved(tab, 8)
  tab.click("Undo")
  expect rows(tab).starts_with("Whole Hip A B C Shaft")
  tab.click("Redo")
  expect rows(tab).ends_with("Loose G A B")
}

test "a move in the knee is undone after gluing and dissolving in the shaft" {
  tab = open_tab("/")
  move_up(tab, "F")
  move_up(tab, "K")
  for number in 3..=5 { tab.click("Mark glued: step {number}") }
  record_dissolved(tab, 4)
  tab.click("Undo")
  expect rows(tab) == "Whole Hip A B C Shaft D+F E+H Knee I J K Loose G"
}

test "Undo gets past a move that only swapped the sides of a join that's now glued" {
  tab = open_tab("/")
  move_up(tab, "F")
  move_up(tab, "B")
  tab.click("Mark glued: step 1")
  tab.click("Undo")
  tab.click("Undo")
  expect rows(tab) == "Whole Hip A+B C Shaft D E F H Knee I J K Loose G"
}

test "Undo leaves a new fragment on the tray, though it has a removed one's letter" {
  tab = open_tab("/")
  move_up(tab, "F")
  tab.click("Fitting notes")
  hands.remove_fragment(tab, "Greater trochanter (B)")
  hands.add_fragment(tab, "Chip")
  tab.click("Undo")
  expect rows(tab) == "Whole Hip A C Shaft D E F H Knee I J K Loose G B"
  expect verdict(tab) == ["Step 2 shuts out Butterfly wedge (F)."]
}

test "a yes doesn't remove the fragment that another tab has since given that letter" {
  (tab, other) = (open_tab("/"), open_tab("/"))
  tab.click("Fitting notes")
  tab.click("Remove Greater trochanter (B)")
  other.click("Fitting notes")
  hands.remove_fragment(other, "Greater trochanter (B)")
  hands.add_fragment(other, "Splinter")
  tab.click(css("dialog .danger"))
  expect other.texts(hands.row("B")) == ["Splinter (B)"]
}

// Each row has the clicks that ask a question, and the button that says yes.
table Question    | clicks: Str                       | yes: Str {
  clear           | "Specimen/Start one of your own…" | "Clear it"
  rename_specimen | "Specimen/Rename…"                | "Rename"
  add_group       | "New subassembly"                 | "Add"
  dissolve        | "Dissolve: step 1"                | "It's dissolved"
  glue_lockout    | "Mark glued: step 3"              | "It's glued anyway"
  add_fragment    | "Fitting notes/New fragment"      | "Add"
  rename_fragment | "Fitting notes/Rename Neck (C)"   | "Rename"
  remove_fragment | "Fitting notes/Remove Neck (C)"   | "Remove"
  fit_sketch      | "Fitting notes/Fit the sketch"    | "Move the letters"
  remove_contact  | "Fitting notes"                   | "Remove"
  remove_trap     | "Fitting notes/Remove: F can't go in once D and E are joined." | "Remove"
}

test "no answer touches a specimen that another tab has opened since the question" {
  set_time_limit(120s)  // Its runs share the machine, and each has its own browser tab.
  question = Question.all[each(0..Question.all.size)]
  tab = open_tab("/")
  tab.click("Mark glued: step 1")
  for label in question.clicks.split('/') { tab.click(label) }
  if question == :remove_contact { tab.press_in("E touches", "backspace") }
  if tab.count(css("dialog input")) > 0 { tab.type("Name", "Changed") }

  twin = (stored_text(tab) else panic("it was saved")).replace("Left", "Right")
  store_text(tab, twin)
  tab.click(css("dialog button", text: question.yes))
  expect stored_text(tab) == twin
  expect tab.has_text(css(".toast"), "Another tab has changed the bench")
}

test "a question is still answered, and no work is lost, while the storage is full" {
  tab = open_tab("/")
  tab.set_storage_full(true)
  move_up(tab, "F")
  tab.click("Mark glued: step 1")
  record_dissolved(tab, 1)
  expect rows(tab).starts_with("Whole Hip A B C Shaft D F E H")
}
