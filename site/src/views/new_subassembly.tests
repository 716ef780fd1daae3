import test_tabs { BrowserTab, css, open_tab }
import ../rules/manual { steps_of }
import ../rules/notation { read_specimen }
import ./hands { choose, open_on, record_dissolved, rows, sample_rows, stored_text, verdict }

with test_tabs

fn make(tab: BrowserTab, name: Str, letters: Str) {
  tab.click("New subassembly")
  tab.type("Name", name)
  tab.type("Fragments", letters)
  tab.click("Add")
}

fn instructions(tab: BrowserTab) -> List<Text> { tab.texts(css(".step .instruction")) }

fn mistakes(tab: BrowserTab) -> List<Text> { tab.texts(css("dialog [role=alert]")) }

test "the fragments come from the outline and the tray, in the order typed" {
  tab = open_tab("/")
  make(tab, "Middle", "d, f, e, g, h")
  expect rows(tab) == "Whole Hip A B C Shaft Knee I J K Middle D F E G H Loose"
  expect instructions(tab).size == 10
  expect verdict(tab) == ["Step 5 joins pieces with no shared break."]
  choose(tab, "group-4", "Move up")
  expect rows(tab) == "Whole Hip A B C Shaft Middle D F E G H Knee I J K Loose"
  expect verdict(tab) == ["The order works. You've glued 0 of 10 joins."]
}

test "one Undo takes a typed subassembly away, and Redo brings it back for good" {
  tab = open_tab("/")
  make(tab, "Wedges", "F+G+E")
  made = "Whole Hip A B C Shaft D H Knee I J K Wedges F G E Loose"
  expect rows(tab) == made and instructions(tab).size == 10
  expect verdict(tab) == ["Step 3 joins pieces with no shared break."]
  tab.click("Undo")
  expect rows(tab) == sample_rows and tab.is_disabled("Undo")
  expect verdict(tab) == ["Step 3 shuts out Butterfly wedge (F)."]
  tab.click("Redo")
  expect rows(tab) == made
  tab.reload()
  expect rows(tab) == made
}

test "a list that brings on a lockout isn't refused, and an emptied subassembly stays" {
  tab = open_tab("/")
  make(tab, "Condyles", "KJI")
  expect rows(tab) == "Whole Hip A B C Shaft D E F H Knee Condyles K J I Loose G"
  expect tab.texts(hands.row("group-3")) == ["Knee end"] and instructions(tab).size == 9
  expect verdict(tab)
    == ["Step 3 shuts out Butterfly wedge (F).", "Step 7 shuts out Knee flare (I)."]
}

test "with no letters, the subassembly is empty" {
  tab = open_tab("/")
  before = instructions(tab)
  make(tab, "Spare", "")
  make(tab, "Later", " , ")
  expect rows(tab) == "Whole Hip A B C Shaft D E F H Knee I J K Spare Later Loose G"
  expect instructions(tab) == before and before.size == 9
}

test "a refused list stays as typed, changes nothing, and is gone when the dialog opens again" {
  tab = open_tab("/")
  tab.click("New subassembly")
  tab.type("Name", "Middle")
  for (letters, mistake) in [
    ("D F Z", "No fragment has the letter Z."),
    ("D F d", "D is typed twice."),
    ("D 4 Z", "“4” isn't a letter from A to Z."),
  ] {
    tab.type("Fragments", letters)
    expect mistakes(tab).is_empty()
    tab.click("Add")
    expect mistakes(tab) == [mistake] and tab.is_focused("Fragments")
    expect tab.value("Name") == "Middle" and tab.value("Fragments") == letters
  }

  tab.click("Cancel")
  expect rows(tab) == sample_rows and tab.is_disabled("Undo")
  expect stored_text(tab) is none
  tab.click("New subassembly")
  expect tab.value("Name") == "" and tab.value("Fragments") == "" and mistakes(tab).is_empty()
}

test "two typed subassemblies get around traps at both ends" {
  tab = open_on(read_specimen("|ABCD", "AB BC CD", traps: "ABC DBC"))
  make(tab, "Left", "ba")
  make(tab, "Right", "CD")
  expect rows(tab) == "Whole Left B A Right C D Loose"
  expect verdict(tab) == ["The order works. You've glued 0 of 3 joins."]
  expect instructions(tab) == [
    "Glue Chip (A) to Chip (B).",
    "Glue Chip (D) to Chip (C).",
    "Glue Right (C+D) to Left (A+B).",
  ]

  expect tab.has_text(css("#step-3"), "B–C")
}

test "a good list does nothing without a name or once it's canceled, and Redo is still there" {
  tab = open_tab("/")
  hands.move_up(tab, "F")
  tab.click("Undo")
  tab.click("New subassembly")
  tab.type("Fragments", "DFE")
  tab.press("enter")
  expect tab.is_disabled("Add")
  tab.type("Name", "Middle")
  tab.press("escape")
  expect rows(tab) == sample_rows and tab.is_disabled("Undo") and not tab.is_disabled("Redo")
}

test "a glued piece has to be typed in full, and then moves as one" {
  tab = open_tab("/")
  tab.click("Mark glued: step 1")
  make(tab, "Head", "B C")
  expect mistakes(tab) == ["B is glued to A. Type the whole piece, or dissolve the join first."]
  expect tab.is_disabled("Undo")
  tab.type("Fragments", "B C A")
  tab.press("enter")
  expect rows(tab) == "Whole Hip Shaft D E F H Knee I J K Head A+B C Loose G"
  tab.press("ctrl+z")
  expect rows(tab) == "Whole Hip A+B C Shaft D E F H Knee I J K Loose G" and tab.is_disabled("Undo")
  tab.click("Redo")
  record_dissolved(tab, 7)
  expect rows(tab).ends_with("Head A B C Loose G")
}

test "a list isn't carried out if another tab has glued one of its fragments meanwhile" {
  (tab, other) = (open_tab("/"), open_tab("/"))
  tab.click("New subassembly")
  tab.type("Name", "Head")
  tab.type("Fragments", "BC")
  other.click("Mark glued: step 1")
  tab.click("Add")
  expect tab.has_text(css(".toast"), "Another tab has changed the bench")
  expect rows(tab) == "Whole Hip A+B C Shaft D E F H Knee I J K Loose G" and tab.is_disabled("Undo")
}

test "putting a row in a new subassembly still asks only for a name" {
  tab = open_tab("/")
  choose(tab, "E", "Put in a new subassembly…")
  expect tab.texts(css("dialog label")) == ["Name"]
}

test "all 26 letters are taken from a long list, with half of them glued" {
  alphabet = "ABCDEFGHIJKLMNOPQRSTUVWXYZ"
  chain = List.filled_by(25, at => alphabet[at..at + 2]).join(" ")
  var work = read_specimen("(ABCDEFGHIJKLM)(NOPQRS)|TUVWXYZ", chain)
  for step in steps_of(work.plan)[..12] { work.mark_glued(step) }
  tab = open_on(work)
  before = rows(tab)
  tab.click("New subassembly")
  tab.type("Name", "All")
  tab.paste("Fragments", alphabet.char_list().reversed().map(it => "{it}").join(", ".repeat(200)))
  tab.click("Add")
  expect rows(tab)
    == "Whole Group Group All Z Y X W V U T S R Q P O N A+B+C+D+E+F+G+H+I+J+K+L+M Loose"
  expect verdict(tab) == ["The order works. You've glued 12 of 25 joins."]
  tab.click("Undo")
  expect rows(tab) == before
}
