# Fossil Gluing Order

Glue two pieces of a fossil bone too early, and the wedge that belongs between them may never go in. This page is for the preparator who has to choose the order. She notes what dry fitting showed, and arranges the fragments in an outline. The page turns that into a workshop manual, and points to any step that would shut a piece out or join pieces with no shared break.

## Starting it

The page runs in the browser, has no server, and is written in Stet. Stet's pages are experimental, and this one has only been tried in Chromium.

    stet run --watch    # serves it at http://127.0.0.1:8080, with Node 22.15 or later
    stet prove          # proves the claims
    stet test           # runs the tests, which need Chromium
    stet release        # writes the site to site/dist

## An example

The page opens on a made-up femur. If you've changed that, choose **Start over with the sample…** from the **Specimen** menu.

1. The verdict at the top says "Step 3 shuts out Butterfly wedge (F)." That step glues E to D, and a fitting note says that F can't go in once those two are joined.
2. Under **Gluing order**, drag Butterfly wedge (F) to just above Mid shaft (E). The verdict turns green, and says "The order works so far, with 1 fragment still on the tray."
3. Open the ⋯ menu of Outer flake (G), and choose **Add to the outline**. The verdict says "The order works. You've glued 0 of 10 joins."
4. Press **Dry run** to watch the bone close up without any glue.
5. In the **Workshop manual**, press **Mark glued** on steps 1 to 10. The verdict says "Every join is glued. The bone is whole again."

## Planning your own bone

1. Choose **Start one of your own…** from the **Specimen** menu.
2. Under **Fitting notes**, press **New fragment** for each fragment. Note each *contact*, which is two fragments that share a break. Then note each *trap*, which is a fragment that can't go in once two others are joined.
3. Under **Gluing order**, drag the fragments from the loose tray into the outline, and group them in subassemblies. Alt+Shift and an arrow moves a row too, and so does its ⋯ menu. Ctrl+Z or ⌘Z undoes a move.
4. Read the verdict. **Hint** looks for one move that helps, and **Find an order** looks for a whole order.
5. Follow the manual, on the screen or in print. Press **Mark glued** as you work, and **Dissolve** when you've taken a join apart.

## Two open points

- **A conflict among the traps is judged with no glue on,** even if their fragments are now in place. While there is one, the verdict never blames the glue, and stays green if the manual has no warnings. That holds even if she glues past the conflict and later reaches a dead end, where **Find an order** quotes the old traps. Should traps that are in place stop counting?
- **Cancelling a contact's removal clears the letters typed in its field.** Stet's MultiSelect says "Removed" before she has answered, and only a fresh field takes that back.

## What's proved, and what's only tested

The sections below give the rules by subject, and say which are proved. A *piece* is one fragment, or several that are glued together.

The proofs are about the functions in rules/ and drawing/fit.stet, for calls that return. They leave three gaps, which are only tested:

- They don't show that the page's controls pass on the right row, step or note, or that it shows the answers in the right words and places. Nor do they cover the drawings, the keys, the focus or what a screen reader is told.
- They don't cover the sides and the order of steps that are already glued. A missing break depends on those, and so does which glued step is blamed for a lockout.
- They say what happens when Undo or Redo restores an order, but not that the right orders are kept.

The broadest test is sessions.tests, which makes random changes and compares the bench, its manual and its warnings with a plain model after each one.

## Fragments and fitting notes

A specimen has up to 26 fragments. A new one gets the first free letter, and goes on the tray.

It's proved that notes change only when they're edited. Adding or removing one changes no other, and removing a fragment removes just those that name it.

A trap that's half written is kept until a reload, or until this tab opens another specimen. If another tab opens one, its letters stay chosen, and then mean the new specimen's fragments.

## The outline and the tray

These rules are proved:

- Every fragment appears exactly once, in one row of the outline or the tray, after every change, undo and load.
- A move takes a whole piece or subassembly to just before its target, and the other rows keep their order. It loses no subassembly, even a hidden one, unless it carries that to the tray.
- Adding an empty subassembly, renaming one or ungrouping one moves nothing.

That subassemblies nest properly is checked on every change. Finding what each holds, and keeping their names, are only tested, and so are these rules:

- A subassembly that has been glued into something larger is hidden in that piece's row, moves with it, and comes back if the join is dissolved.
- A subassembly that goes to the tray, even hidden in a piece, is broken up without a word, and dissolving the piece doesn't bring it back. Glued pieces stay whole there.
- **Put in a new subassembly…** leaves a row in its place, or takes a loose one to the bottom of the outline.
- A crowded row cuts its name short, and then its badges, but not its letter.

Rows stop indenting after 13 levels, or 8 on a narrow screen. A glued piece's letters get two lines, so a large one can lose most of them if it's nested deep or shut out. On a phone, a piece of 25 that's five levels deep and shut out shows only its first four.

## Typing a subassembly

**New subassembly** asks for a name and, if you like, the letters of its **Fragments**, from the outline or the tray. They may be in either case, and run together or be separated by spaces, commas or plus signs. With none, the subassembly is empty. These rules are proved:

- A list is refused for a letter that no fragment has, a letter that's typed twice, or any other character, even a tab, and the first of them is reported. Otherwise it's refused only if it has just part of a glued piece, and never for a warning that it brings on.
- The subassembly goes at the bottom of the outline, with its name and just the typed fragments. If none is glued, they're in the order typed. The other fragments keep their order, and the other subassemblies their names.
- One Undo, straight afterward, brings back the whole bench.

These are only tested:

- A refused or cancelled list changes nothing, and leaves nothing to undo. After a refusal the dialog stays open, and names the mistake or the piece's missing letters.
- A glued piece takes one row, at the place of whichever of its letters comes first, and keeps its own steps. With A and B glued, "B C A" gives A+B and then C.
- A subassembly that's left empty still shows.

## Undo and Redo

The history is only for the outline, goes back at most 200 moves, and lasts until a reload or another tab's change. These rules are proved:

- Undo and Redo restore an order, and so its warnings. The notes, the fragments and the glue stay as they are now, so fragments that have gone are left out, and new ones come last on the tray.
- Either is refused just when there's new glue on a step that the move brought in, unless what's left of that join is a step of the earlier order too. Swapping a step's two sides doesn't make it a different step. Dissolving alone never causes a refusal, and nor does a break that was glued afterward and has no step. A refusal changes nothing.

If a fragment has been added or removed since the move, it's only tested when new glue is in the way, that the subassemblies get their names back, and that a new fragment stays on the tray even if it has a removed one's letter.

## The manual

It's proved that the steps still to be glued follow the outline. From the top down, each piece or finished subassembly is added to all that's above it in its parent. It's also proved that each glued piece has a step that makes it. These rules are only tested:

- Marking a step renumbers none, and the joins of pieces on the tray come last.
- An instruction calls a side of more than eight fragments by its subassembly's name, or else by the step that makes it, or else by its letters.
- If a step has more than twelve fragments, its diagram closes in on those along its breaks, and on any that it shuts out. If it shuts none out, and its two sides don't meet in the sketch, it draws them side by side.

Two subassemblies can have the same name, so a large step can read "Glue Shaft to Shaft", and only its diagram and its breaks tell them apart. In print, only the lists of breaks are tested.

## Warnings and hints

These rules are proved, for any outline and any glue, in whatever order that went on or came off:

- A missing break is reported at just those steps whose sides have no noted contact.
- A fragment that's in one glued piece with both of its trap's fragments is *in place*, however it got there, and is never reported as shut out. One that glue has shut out always is. So a step that was glued despite its warning loses that once the fragment is glued in, and gets it back if the fragment comes free.
- For any other trap, a *lockout* is reported at the first step that leaves the two joined without the trapped fragment, and nowhere else. They count as joined once they're in one piece, even through others. So the trapped one is safe if it's already attached to either, and can be shut out while it's on the tray.
- An order with no warnings can be built. Its ready steps can be glued in any order without shutting anything out, so long as nothing else is changed meanwhile, and there's always one to glue until the outline is one piece. This doesn't promise that what's on the tray can still be added, which "Dead ends" covers.

These are only tested:

- No warning appears while such an order is being glued, and a glued step is blamed only while glue really shuts the fragment out.
- A hint goes when the order or the glue changes, and stays away until **Hint** is pressed again. While it shows, it follows the notes. Only that press gives it the focus.

## Gluing and dissolving

A *dry break* is a noted contact with no glue between two fragments of one piece, in the outline or on the tray. These rules are proved:

- Two fragments share a row, and so move as one, just when glue links them, directly or through others.
- A step can be marked once each of its sides is one piece, if they have a shared break. That glues exactly those breaks, and joins its two sides and nothing else. Marking any other step does nothing.
- Only dissolving removes glue. It leaves the other joins alone, and frees whatever they don't hold.
- Each dry break is listed once, apart from the numbered steps. Marking one glues it alone and changes no piece, and marking any other break does nothing.
- Each glued break is on a step, or else under **Glued afterward** while older joins hold its fragments too.

These are only tested:

- Any join can be dissolved from where the manual shows it. If that leaves a later join holding two separate pieces, each part has its own step, and is dissolved by itself.
- Marking a dry break changes no step or warning. Its glue is a join like any other, and gets a numbered step once no older joins hold its fragments. No glued break is shown twice.
- Removing a glued contact says that the glue goes on holding.

## Dead ends

It's proved that no step is marked without a yes, unless it has passed the check for losing the last working order. The rest is only tested, against a plain search:

- **Mark glued** asks first if its step has a lockout, or if an order works without that glue and none works with it. No other mark asks, and a dry break's glue loses no order. You can still say that it's glued anyway, since the glue may already be on.
- If the manual has no warnings, but **Find an order** would name joins to dissolve, the verdict says that the glue leaves no way to finish, and isn't green.

With up to twelve fragments, both checks always answer. With more, each gives up after a fixed amount of work, about a twentieth of a second. The page then goes by the manual's warnings alone, so ask **Find an order** before gluing a large bone.

## Finding an order

An order *works* when its manual has no warnings. That a proposed order works, and has every fragment once, is checked on every call. It's proved that accepting one changes no glue, note or fragment, that one Undo straight afterward brings back the whole bench, and that an order that's said to work already has no warnings.

The rest is only tested, mostly against a plain search on random benches of up to twelve fragments:

- A proposal places every piece in the outline, and every loose piece that contacts link to those. So no order may work though your own has no warnings, if the rest can't be added. With no fragment in the outline, it places the largest linked set, and a tie goes to the earliest letter.
- Nothing changes until you accept. Any change to the bench withdraws the answer, so after dissolving one join, ask again for the rest.
- Your subassemblies keep their names and fragments, and gain only the loose pieces that they need. It tries them from the top, outer ones first, and breaks one up only if no working order keeps it along with those that it has kept. Empty and hidden ones stay.
- It fills the outline, and each subassembly, from the bottom up. Each place goes to the lowest row that can be glued there and still leave a way to glue those above, and the tray counts as below the outline. If no row will do, the place goes to a new subassembly, with no row that it could do without. New ones are called Subassembly 1, 2 and so on, skipping names that are in use.
- It never says that no order works when one does. If none does, it gives the first reason that applies: separate sets that nothing links, traps that can't all be obeyed, or joins to dissolve. None of the traps or joins that it names could be left off the list, singly or together. A trap whose fragment nothing links to the other two is a conflict by itself.
- A join is in the way only if the manual can't be cleared with it glued, even if its piece stays on the tray. Dissolving a join from under a later one can lift its warning, and then the later one isn't named. It can also free a fragment that was in place, and then the join that would shut that out is named too.

With up to twelve fragments it always answers. With more, it gives up after a fixed amount of work, and says that it doesn't know. That takes two or three seconds, while the page waits. It can give up on dozens of traps among fragments that are far apart, on hundreds of glued breaks, or on a dozen joins that were all glued against their traps.

## The sketch

The drawing is always a sketch of a femur, which you reshape by dragging its letters. Warnings come from the notes, and never from the drawing.

**Fit the sketch** moves the letters so that fragments noted as touching meet, as far as it can. It's proved to change nothing else, and it's checked on every call that no fewer contacts meet. That any more do is only tested, as are these rules:

- The map names the contacts that don't meet, and draws them in red.
- A fit leaves a sketch alone unless it finds a better one. If two thirds of the contacts meet already, it first tries to mend the sketch, and otherwise it starts afresh.
- Afterward the letters can still be dragged and saved, but Undo doesn't put them back.

The sketch is flat, so some contacts can never all meet, as when five fragments all touch each other, or three each touch the same three. It's also narrow, and the fit is a search of two seconds or so, which can miss. A bone that's much branched, or more than two fragments wide, can keep a contact or two apart, and one that wraps around the shaft up to five. Fragments with no noted contact may meet too.

## Saving, and asking first

The claims in app.stet prove these rules for this tab, on Stet's experimental model of a page:

- The glue and the notes change only from their own controls, or when another specimen is put on the bench. That covers any control that's added later.
- The controls that clear the bench, dissolve a join, remove a contact, trap or fragment, discard unreadable work or fit the sketch all wait for a yes, and check for another tab's changes first. That wouldn't stop a new control from fitting the sketch, or removing a fragment that has no notes, without asking.

These are only tested:

- Each control asks the right question, and makes just its own change. If another tab changes the bench while a question is open, the answer isn't carried out, and the page says so.
- The browser keeps one specimen. **Save a copy** writes it to a file, and **Open** reads one, and refuses most kinds of damage.
- Saved work that can't be read gets a warning, which offers it as a download, exactly as it was stored. Each such copy has its own warning, which isn't printed, and stays until you discard the copy. If there's no room to save the bench beside one, nothing is saved until then.

## The code

All of it is in site/src.

- rules/ has the rules, starting from bench.stet, with their lemmas in rules/proofs/. There finder.stet answers **Find an order**, culprits.stet chooses the traps or joins that it names, and dead_ends.stet checks each move and mark. All three ask feasibility.stet whether any order works.
- guarantees/ states what follows from the rules, such as that an order with no warnings can be built. It's proved, and the page never runs it.
- drawing/ has the geometry. Like the two folders above, it has no vars or views.
- workshop.stet is the bench's state, and unreadable_copies.stet keeps the saved work that couldn't be read.
- app.stet and views/ draw the page, and views/hands.tests has the helpers for its tests.

The spec functions, rules/model.tests and rules/plain_search.tests are kept apart from the code that they check, so that one slip can't change both.

The page uses Stet's look, tree_view, data_table, undo, uploads, icons, dialog, toasts, tabs, menus, tooltips, shortcuts and MultiSelect. It leaves out four parts that might have fitted:

- extra/sortable is for flat lists, and the outline is a tree.
- extra/diff_view compares text, and a proposed outline is shown as a tree, like the outline beside it.
- extra/panes fills a fixed box, and this page scrolls as a whole, stacks on a phone and prints.
- extra/zoomable would add little, since each diagram is already framed on its own step, and its panning would compete with dragging the letters.
