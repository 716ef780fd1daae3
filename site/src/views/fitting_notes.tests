import test_tabs { BrowserTab, css, open_tab }
import ../rules/fragment { letter }
import ../rules/manual { steps_of }
import ../rules/notation { mark, read_specimen }
import ../rules/sample { femur }
import ./hands {
  add_fragment, move_up, remove_fragment, remove_trap, rows, store_bench, stored_text, verdict,
}

with test_tabs

fn open_notes() -> BrowserTab {
  tab = open_tab("/")
  tab.resize(1400, 1600)
  tab.click("Fitting notes")
  tab
}

fn note_trap(tab: BrowserTab, piece: Str, one: Str, other: Str) {
  tab.type("This fragment", piece)
  tab.type("is trapped once", one)
  tab.type("is joined to", other)
  tab.click("Add the note")
}

fn chips(letter: Str) -> Text { ".multi-select:has([aria-label='{letter} touches']) .chip" }

fn neighbors(tab: BrowserTab, letter: Str) -> Text {
  tab.texts(css(chips(letter))).map(chip => chip.first_bytes(1)).join("")
}

test "a contact is removed and added for both fragments, and the warnings follow" {
  tab = open_notes()
  expect neighbors(tab, "E") == "DFGH"
  tab.click(css("{chips("H")} [aria-label*='Knee flare']"))
  expect tab.is_visible("Remove the contact between Lower shaft (H) and Knee flare (I)?")
  tab.click("Remove")
  expect neighbors(tab, "I") == "JK"
  expect tab.has_text(css(".findings"), "Step 9 joins pieces with no shared break.")
  tab.type("I touches", "h")
  tab.press("enter")
  expect neighbors(tab, "H") == "EGI"
  expect verdict(tab).size == 1
}

test "Undo brings back the order and its warning, and keeps the notes that were made since" {
  tab = open_notes()
  move_up(tab, "F")
  note_trap(tab, "Outer flake (G)", "Lower shaft (H)", "Mid shaft (E)")
  tab.type("A touches", "upper")
  tab.press("enter")
  tab.click("Undo")
  expect verdict(tab)
    == ["Step 3 shuts out Butterfly wedge (F).", "Step 5 shuts out Outer flake (G)."]
  expect tab.texts(css(".traps .rule")).last() == "G can't go in once E and H are joined."
  expect neighbors(tab, "A") == "BCD"
}

test "a trap that's unfinished, impossible or already noted is refused" {
  tab = open_notes()
  tab.click("Add the note")
  expect tab.is_visible("Choose all three fragments.")
  note_trap(tab, "Neck (C)", "Neck (C)", "Mid shaft (E)")
  expect tab.is_visible("Choose three different fragments.")
  note_trap(tab, "Butterfly wedge (F)", "Mid shaft (E)", "Upper shaft (D)")
  expect tab.is_visible("You've already noted that.")
  expect tab.count(css(".traps li")) == 3
}

test "removing a trap lifts its warning" {
  tab = open_notes()
  remove_trap(tab, "F can't go in once D and E are joined.")
  expect tab.count(css(".traps li")) == 2 and tab.is_visible(css(".verdict.sound"))
}

test "a new fragment goes on the tray, and a removed one takes its notes with it" {
  tab = open_notes()
  add_fragment(tab, "Chip")
  tab.click("Rename Chip (L)")
  tab.type("Name", "Splinter")
  tab.press("enter")
  expect tab.texts(css("[data-row=L]")) == ["Splinter (L)"]
  tab.type("This fragment", "Butterfly wedge (F)")
  remove_fragment(tab, "Butterfly wedge (F)")
  expect rows(tab) == "Whole Hip A B C Shaft D E H Knee I J K Loose G L"
  expect neighbors(tab, "E") == "DGH" and tab.count(css(".traps li")) == 2
  expect tab.value("This fragment") == ""
}

test "a fragment that's glued can't be removed" {
  tab = open_tab("/")
  tab.click("Mark glued: step 1")
  tab.click("Fitting notes")
  tab.click("Remove Femoral head (A)")
  expect tab.has_text(css(".toast"), "Femoral head (A) is glued.")
}

test "a letter follows a drag or the keys, stays on the bone, and goes back at Escape" {
  tab = open_notes()
  (map, link) = (css(".fitting-map > svg"), css(".fitting-map line:nth-of-type(2)"))
  expect tab.count(css(".fitting-map line")) == 15 and tab.attribute(link, "x2") == "215"
  tab.point_at(map, 215.0, 150.0)
  tab.pointer_down()
  tab.point_at(map, 300.0, 150.0)
  tab.press("escape")
  tab.pointer_up()
  expect tab.attribute(link, "x2") == "215"

  tab.point_at(map, 215.0, 150.0)
  tab.pointer_down()
  tab.point_at(map, 300.0, 150.0)
  tab.point_at(map, 500.0, 10.0)
  tab.pointer_up()
  tab.press("right")
  tab.reload()
  tab.click("Fitting notes")
  expect tab.attribute(link, "x2") == "308"
}

test "a half-written trap is kept while its missing fragment is added" {
  tab = open_notes()
  tab.type("is trapped once", "Neck (C)")
  tab.type("is joined to", "Upper shaft (D)")
  tab.type("Why (optional)", "It's undercut.")
  add_fragment(tab, "Chip")
  tab.type("This fragment", "Chip (L)")
  tab.click("Add the note")
  expect tab.texts(css(".traps .rule")).last() == "L can't go in once C and D are joined."
  expect tab.texts(css(".traps small")).last() == "It's undercut."
}

fn trap_form(tab: BrowserTab) -> Text {
  ["This fragment", "is trapped once", "is joined to", "Why (optional)"]
    .map(label => tab.value(label))
    .join("|")
}

test "whatever is done meanwhile, a half-written trap loses only a fragment that has gone" {
  set_time_limit(120s)  // It takes some thirty steps with the notes showing.
  tab = open_notes()
  tab.type("This fragment", "Outer flake (G)")
  tab.type("is trapped once", "Mid shaft (E)")
  tab.type("is joined to", "Lower shaft (H)")
  tab.type("Why (optional)", "Undercut")
  for clicks in [
    "Workshop manual/Mark glued: step 1/Fitting notes",
    "Step 3/Fitting notes",
    "Hint/Make this move/Undo/Redo",
    "Remove: F can't go in once D and E are joined./Remove",
    "Remove Neck (C)/Remove",
  ] {
    for label in clicks.split('/') { tab.click(label) }
    expect trap_form(tab) == "6|4|7|Undercut"
  }

  remove_fragment(tab, "Mid shaft (E)")
  for name in ["New C", "New E"] { add_fragment(tab, name) }
  expect trap_form(tab) == "6||7|Undercut"

  // It was about the specimen that's being cleared away.
  for label in ["Specimen", "Start over with the sample…", "Clear it", "Fitting notes"] {
    tab.click(label)
  }

  expect trap_form(tab) == "|||"
}

test "a name with accents is found in either case" {
  tab = open_notes()
  add_fragment(tab, "Épiphyse")
  tab.type("A touches", "épi")
  tab.press("enter")
  expect neighbors(tab, "A") == "BCL"
}

test "Backspace asks before it removes a contact, and Cancel changes nothing" {
  tab = open_notes()
  tab.type("E touches", "x")
  for _ in 0..5 { tab.press("backspace") }
  expect tab.texts(css("dialog h2"))
    == ["Remove the contact between Mid shaft (E) and Lower shaft (H)?"]
  tab.click("Cancel")
  expect neighbors(tab, "E") == "DFGH" and stored_text(tab) is none
  expect tab.is_focused("E touches")
}

fn ask_to_remove(tab: BrowserTab, one: Str, other: Str) -> List<Text> {
  tab.click(css("{chips(one)} [aria-label$='({other})']"))
  tab.texts(css("dialog :is(h2, p)"))
}

const still_holds = "Their break is recorded as glued, and will hold until its join is dissolved. Undo won't bring the contact back."

test "removing a glued contact says that its glue goes on holding" {
  tab = open_tab("/")
  for number in 1..=2 { tab.click("Mark glued: step {number}") }
  tab.click("Fitting notes")
  expect ask_to_remove(tab, "A", "C")
    == ["Remove the contact between Femoral head (A) and Neck (C)?", still_holds]
  tab.click("Remove")
  expect neighbors(tab, "A") == "B" and rows(tab).starts_with("Whole Hip A+B+C Shaft")
  expect ask_to_remove(tab, "C", "D")
    == ["Remove the contact between Neck (C) and Upper shaft (D)?", "Undo won't bring it back."]
}

test "from either end, the question speaks of glue just when the manual shows that break as glued" {
  set_time_limit(120s)  // It asks about every contact twice.

  // B–A is dissolved and dry, A–D is glued afterward, E+F is on the tray, and D–E has no glue.
  var work = read_specimen("(BACD)(EF)|", "AB AC BC CD DE EF")
  for at in 0..4 { work.mark_glued(steps_of(work.plan)[at]) }
  work.add_contact(0, 3)
  work.glue_dry_break(work.dry_breaks()[0])
  work.dissolve(work.plan.glue.joins[0])
  work.rearrange(:move(mark("E"), none))

  tab = hands.open_on(work)
  tab.resize(1400, 1600)
  glued = tab.texts(css(".step.glued .breaks, .late-joins strong")).join(" ")
  expect glued == "A–D Along B–C, A–C Along C–D Along E–F"
  tab.click("Fitting notes")
  for contact in work.notes.contacts {
    (first, second) = (letter(contact.first), letter(contact.second))
    is_glued = glued.contains("{first}–{second}") or glued.contains("{second}–{first}")
    for (one, other) in [(first, second), (second, first)] {
      expect ask_to_remove(tab, one, other)[1]
        == if is_glued { still_holds } else { "Undo won't bring it back." }
      tab.click("Cancel")
    }
  }
}

// Everything that's said about a removal, including what only a screen reader gets.
fn removals(tab: BrowserTab) -> List<Text> {
  tab.texts(css("[role=status], [role=alert], [aria-live]"))
    .filter(text => text.contains("Removed"))
}

test "a contact that's kept isn't said to be removed" {
  tab = open_notes()
  tab.press_in("A touches", "backspace")
  tab.click("Cancel")
  expect neighbors(tab, "A") == "BC" and tab.is_focused("A touches")
  expect removals(tab).is_empty() and not tab.screen().contains("Removed")
  tab.press("backspace")
  tab.click("Remove")
  expect neighbors(tab, "A") == "B" and tab.is_focused("A touches")
  expect removals(tab) == ["Removed: Neck (C)"]
}

type Asking = backspace | cross | key_on_chip
type Keeping = cancel | escape | yes_too_late

test "however a removal is asked for and dropped, the field says nothing of it, and still works" {
  set_time_limit(120s)  // It tries nine pairs, and checks after every frame.
  tab = open_notes()
  for asking in Asking.all {
    for keeping in Keeping.all {
      match asking {
        :backspace => tab.press_in("E touches", "backspace")
        :cross => {
          tab.type("E touches", "knee")
          _ = ask_to_remove(tab, "E", "F")
        }
        :key_on_chip => {
          tab.press_in("E touches", "left")
          tab.press("delete")
        }
      }

      if keeping == :yes_too_late {
        var renamed = femur()
        renamed.title = asking.name
        store_bench(tab, renamed)
      }

      // The page behind a question can't be read, but it mustn't say so for a moment afterward.
      always(
        () => tab.count(css("dialog")) > 0 or removals(tab).is_empty(),
        () => match keeping {
          :cancel => tab.click("Cancel")
          :escape => tab.press("escape")
          :yes_too_late => tab.click("Remove")
        },
      )

      expect tab.count(css("dialog")) == 0 and removals(tab).is_empty()
      expect neighbors(tab, "E") == "DFGH" and tab.is_focused("E touches")

      // Its list matches whatever text it now has.
      tab.press("down")
      expect tab.count(css("[role=option]")) == if tab.value("E touches") == "" { 6 } else { 1 }
      tab.type("E touches", "")
    }
  }
}
