# Reviews

## 2027-01-08, at 0e4f781

**Tried,** on the built page in Chromium: drops at each kind of edge, typed lists with odd characters and glued pieces, adding twice, Ctrl+Z in fields and dialogs, gluing, dissolving and gluing again, a second tab, full storage, saved work cut short, files that are cut short, doubled or opened twice, and a phone's width. With 26 fragments, nested up to 25 deep, Hint took at most 1.5 seconds and Fit the sketch about 3. Twelve fragments with all 660 traps were answered at once.

In tests that aren't committed, Find an order agreed with the plain search on 2,100 more small benches, and gave up on none of 300 large ones. Fit the sketch met every contact of chains, rings and strips of 4 to 26 shuffled letters. Printing and a killed browser weren't checked.

### One bug: cleaning a break brings on a false lockout, and she's told to dissolve a sound join

**Input.**
1. Start a specimen with A to D, the contacts A–B, B–C, C–D and A–D, and the trap "A can't go in once B and C are joined."
2. Make a subassembly from "ABCD", and mark steps 1, 2 and 3 glued. There's never a warning, and the verdict is "Every join is glued. The bone is whole again."
3. Dissolve step 1, along A–B, as she would to clean that break. D still holds A in its place.
4. Mark the dry break A–B glued.

**The right answer** is no lockout, after 3 or 4. README.md says that a trapped piece is safe if it's already attached to either of the two by the time that they're joined. A was glued to B before C came, and has never left the piece. After 4, the bone has exactly the glue that it had after 2.

**What it did.** From 3 on, and after a reload, the verdict is "Step 1 has shut out Chip (A). Dissolve the join, or correct the fitting notes." The finished bone's row says "Shut out by step 1". Find an order says "No order works", and names the join of C to B as the one to dissolve. So she has to take apart a sound join, or delete a true note.

It blocks further work too. With a loose E that touches D, Find an order proposes adding E after 2, and says that no order works after 4.

### For the owner to decide

Each of these was seen, and may be what you want.

- **A step with no warning can leave no way to add the loose fragments.** Note the contacts A–B, A–C and B–D, and the traps "C can't go in once A and D are joined" and "D can't go in once B and C are joined". Put A and B in the outline, and leave C and D on the tray. The verdict is "The order works so far", and Mark glued asks nothing. An order worked before that glue, and none does after it. The verdict stays green, and only Find an order says so. Should it warn first?
- **A subassembly can be lost unseen.** In the sample, move F above E, glue steps 1 to 6, put that piece on the tray, bring it back, and dissolve the join of hip and shaft. Hip end and Shaft, which were hidden in the piece, are gone without a word. README.md says so. Should it ask?
- **Undo goes back only 200 moves.** After 201, the first can't be undone. README.md gave no limit.
- **A half-written trap outlasts another tab's opening another specimen.** Its letters stay chosen, and now mean the new specimen's fragments. README.md says that it's kept until another specimen is opened.
- **A glued piece's row can lose most of its letters.** On a phone, 25 fragments that are five levels deep and shut out show as "A+B+C+D…". README.md says that it can lose its last letters.

## 2027-01-08, again, at 9b52053

The code is the same as for the review above, so its bug and its questions still stand.

**Tried,** on the built page in Chromium: printing the sample and 26 fragments, also in dark mode, killing the browser just after a change, blocked storage, going Back to a page that another tab had changed, double clicks, noting contacts and traps by keyboard, odd names, dragging letters by finger and off the map, Ctrl+Z during a drag, saving a copy and opening it, and leaving a hint unanswered. No saved work was lost, and blocked storage got a notice.

About 2,400 random actions on 75 benches of four to eight fragments moved, glued, dissolved, undid and reloaded. After each, a separate script checked the rows against the glue, and the warnings against the steps shown, and found nothing wrong. It took those steps as given, so it couldn't find the bug above. The 92 tests that `stet test --js` runs passed too. No other browser was tried.

### One small bug: an old hint comes back and takes the focus, so a second Undo makes a new move

**Input.** Start from the sample.
1. In K's ⋯ menu, choose Move up.
2. Press Hint, and don't take its advice.
3. In G's ⋯ menu, choose Add to the outline. The hint goes away.
4. Shift+Tab to the Undo button, and press Enter twice.

**The right answer** is the sample again, with both moves there to redo, since SPEC.md says that undoing a move restores the order and its warnings. That's what happens without step 2.

**What it did.** The first Enter undid G's move. The old hint then came back unasked, and its Make this move button took the focus. The second Enter moved F above E, left K's move in place, and turned the verdict green. Redo was disabled, so G's move couldn't be brought back. The unwanted move can be undone, and no notes or glue are lost.

The hint also comes back after moving a row up and down again with Alt+Shift, and the next arrow then does nothing. At a phone's width, pressing Hint, gluing step 7 and dissolving it throws the page from that step to the very top.

### For the owner to decide

Each of these was seen, and may be what you want.

- **A contact that's removed as a mistake goes on holding.** In the sample, glue steps 1 and 2, and remove the contact A–C. The question doesn't mention glue, and step 2 still says "Along A–C, B–C", with no warning. Dissolve step 1. By her notes A is now free, but the page says "A later join still holds those fragments together", and keeps A+B+C in one row. To free A, she has to record the sound B–C join as dissolved too. Should removing a glued contact say so, or take its glue with it?
- **Two subassemblies can have one name, and a large step then names neither.** With a chain of 20 fragments, make Shaft from A to J, and another Shaft from K to T. Step 19 says "Glue Shaft to Shaft." Only its diagram and "Along J–K" tell them apart.
