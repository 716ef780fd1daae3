# Fossil Gluing Order

Glue two pieces of a fossil bone too early, and the wedge that belongs between them may never go in. This page turns an outline of fragments into a workshop manual, and points to the step that would shut a piece out or join pieces with no shared break. It opens on a made-up femur that has one lockout to solve.

It runs in the browser, has no server, and is written in Stet. Stet's pages are experimental, and this one has only been tried in Chromium.

    stet run --watch    # serves it on port 8080, with Node 22.15 or later
    stet prove          # proves the claims
    stet test           # runs the tests, which need Chromium
    stet release        # writes the site to site/dist

## Using it

1. Under **Fitting notes**, record which fragments touch, and which are trapped once two others are joined.
2. Under **Gluing order**, drag fragments into subassemblies, or onto the loose tray, or type their letters in **New subassembly**. Alt+Shift and an arrow moves a row too, and so does its ⋯ menu. Ctrl+Z or ⌘Z undoes a move.
3. Read the verdict at the top. **Hint** looks for one move that helps, **Find an order** looks for a whole order, and **Dry run** plays the order on the whole bone.
4. In the **Workshop manual**, press **Mark glued** as you work, and **Dissolve** when you've taken a join apart.

The browser keeps one specimen. You can start your own, with up to 26 fragments, save it as a file, and print its manual. The drawing is always a sketch of a femur, which you reshape by dragging its letters, or with **Fit the sketch**. Warnings come from the notes, and never from the drawing.

**Dry breaks.** A dry break is a noted contact with no glue between two fragments of one piece, in the outline or on the tray. The manual lists them apart from its numbered steps. Marking one glued moves no row, renumbers no step and changes no warning. That glue is then a join like any other, which holds its two fragments until it's dissolved. It's listed under **Glued afterward** while older joins hold them too, and gets a numbered step once they don't.

**Large steps.** An instruction calls a side of more than eight fragments by its subassembly's name, or else by the step that makes it, or else by its letters. If a step has more than twelve fragments, its diagram closes in on those along its breaks.

**Saved work that can't be read** gets a warning, which offers it as a download, exactly as it was stored. The warning stays until you discard the copy.

## Typing a subassembly

**New subassembly** asks for a name and, if you like, the letters of its **Fragments**. It goes at the bottom of the outline, and holds just those, in the order typed. They come from the outline or the tray, and every other row stays where it is. A subassembly that's left empty stays, with its name. It's all one move, and it's made even if it brings on a warning.

- **Letters** may be in either case, and run together or be separated by spaces, commas or plus signs. With none, the subassembly is empty.
- **A list is refused** for a letter that no fragment has, a letter that's typed twice, or any other character, even a tab. The dialog stays open and names the first of them, reading from the left. Nothing changes, and there's nothing to undo.
- **Glued pieces still move as one.** So a list that has only part of a piece is refused too, if nothing else is wrong with it, and the dialog says which letters are missing. A piece that's typed in full takes one row, at the place of whichever of its letters comes first, and keeps its own steps. With A and B glued, "B C A" gives A+B and then C.

## Finding an order

An order works when its manual has no warnings. **Find an order** proposes one that places every piece in the outline, and every loose piece that contacts link to those. With no fragment in the outline, it places the largest linked set, and a tie goes to the earliest letter. Nothing changes until you accept, which is one move. Any change to the bench withdraws the answer.

- **Your subassemblies** keep their names and fragments, and may gain loose ones. It tries them from the top, outer ones first, and breaks one up only if no working order keeps it along with those that it has kept. Empty and hidden ones stay.
- **The order of the rows.** It fills the outline, and each subassembly, from the bottom up. Each place goes to the lowest row that can be glued there and still leave a way to glue those above, and the tray counts as below the outline. A subassembly brings only the loose pieces that it needs. If no row will do, the place goes to a new subassembly, with no row that it could do without. New ones are called Subassembly 1, 2 and so on, skipping names that are in use.
- **If no order works,** it gives the first reason that applies: the separate sets that nothing links, or traps that can't all be obeyed, or joins to dissolve. None of the traps or joins that it names could be left off the list, singly or together.
- **The limit.** With up to twelve fragments it always answers. With more, it gives up after a fixed amount of work, which takes two or three seconds, and says that it doesn't know. The page waits meanwhile. It gave up on none of 4,500 made-up bones of 13 to 26 fragments, each touching a few neighbors. It can give up on dozens of traps among fragments that are far apart, or on hundreds of glued breaks, or on a dozen joins that were all glued against their traps.

## Glue that leaves no way to finish

**Mark glued** asks first if its step has a lockout, or if an order works without that glue and none works with it, as **Find an order** would judge. No other mark asks. You can still say that it's glued anyway. If the manual has no warnings but glue is in the way, the verdict says so and isn't green, and **Find an order** names the joins to dissolve.

**The limit.** With up to twelve fragments, both checks always answer. With more, each gives up after a fixed amount of work, about a twentieth of a second, so that no move or mark lags. The page then goes by the manual's warnings alone, so ask **Find an order** before gluing a large bone.

The verdict blames the glue only when **Find an order** does. So if the traps conflict even with no glue on, and the manual has no warnings, it still says that the order works so far.

## Fitting the sketch

**Fit the sketch** asks first, and then moves the letters so that fragments noted as touching meet, as far as it can. It never leaves fewer of them meeting, and changes nothing else. The map names the contacts that don't meet, and draws them in red.

**The limit.** The sketch is flat, so some contacts can never all meet, as when five fragments all touch each other, or three each touch the same three. It's also narrow, and the fit is a search of two seconds or so, which can miss. In trials, chains, rings and strips two fragments wide met in full, up to 26 fragments. Wider or much-branched bones sometimes kept a contact or two apart, and those that wrap around the shaft up to five. Fragments with no noted contact may meet too.

## The rules

The proofs are about the functions in site/src/rules and drawing/fit.stet, for calls that return. Several rules share these gaps:

- **The page.** It's only tested that its drags, forms and buttons pass on the right row, step or note, and that it shows the answers in the right words and places.
- **Steps that are already glued.** Their sides and their order are only tested. Which of them gets the blame for a lockout depends on those, and so does a missing break.
- **The history of moves.** What's proved about Undo and Redo is what happens when an earlier order is restored. Keeping those orders, up to 200 of them, is only tested.

| Rule | Proved | Only tested |
|-|-|-|
| Every fragment appears exactly once, in the outline or on the tray. | It holds after every change, undo and load, and each fragment is in just one row. | |
| A move lands where it was dropped. | A whole piece or subassembly lands just before its target, and the other rows keep their order. A move loses no subassembly, even a hidden one, unless it carries that to the tray. Adding, renaming or ungrouping a subassembly moves nothing. | Finding what a subassembly holds, which subassemblies are hidden, that they all keep their names, and where **Put in a new subassembly…** puts a row. |
| A typed subassembly holds just what was typed, in that order, and one Undo takes it back. | A list is refused just when it has a wrong character or only part of a glued piece, and the first wrong character is the one reported. The subassembly goes at the bottom, with its name and exactly the typed fragments. If none is glued, they're in the order typed. The other fragments keep their order, and the other subassemblies their names. Undo, straight afterward, brings back the whole bench. | The order when some are glued, which missing letters are named, that an emptied subassembly still shows, and that a refused or cancelled list changes nothing. |
| Glued pieces move as one until the join is dissolved. | Two fragments share a row just when glue links them, directly or through others. Marking a step that's ready glues exactly its shared breaks, and joins its two sides and nothing else. Marking any other step does nothing. Only dissolving removes glue. It leaves the other joins alone, and frees whatever they don't hold. | That each join can be dissolved from where the manual shows it. |
| Every noted break inside a piece is in the manual exactly once, as glued or as dry. | The dry breaks are just those with no glue, each listed once. Each glued break is on a step, or among those glued afterward. Marking a dry break glues it alone, and changes no piece. Marking any other break does nothing. | That no glued break is shown twice, and that marking a dry one changes no step or warning. |
| The manual follows the outline. | The steps that are still to be glued follow it exactly: from the top down, each piece or finished subassembly is added to all that's above it in its parent. Each piece that's already glued has a step that makes it. | That marking a step glued renumbers none. |
| A warning points to the exact step. | Unless a trap's piece is in place, its lockout is reported at the first step that leaves its two fragments joined without it, and nowhere else. A missing break is reported at just those steps whose sides have no noted contact. | |
| A fragment that's in place is never reported as shut out, and one that's shut out always is. | Both halves, for any outline and any glue, in whatever order that went on or came off. | That a glued step is blamed only while glue really shuts the fragment out. |
| An order with no warnings can be built. | Its ready steps can be glued in any order, and no trapped piece is shut out, so long as nothing else is changed meanwhile. There's always a step to glue, until the outline is one piece. **This doesn't promise that what's on the tray can still be added,** which is the next rule's job. | That no warning appears along the way. |
| With up to twelve fragments, no mark takes away the last working order until you've said yes. | No step is marked without a yes, unless the check for this has passed that step. | That the check is right, that no other mark asks, that a dry break's glue loses no order, and the verdict. answers.tests and dead_ends.tests compare them with a plain search. |
| Fitting notes change only when they're edited. | Moving, undoing, gluing, dissolving and editing a fragment all keep the notes. Adding or removing a contact or a trap changes no other note. Removing a fragment removes just the notes that name it. | |
| Undo restores the order and its warnings, and erases no notes. So does Redo. | The earlier outline comes back, less any fragments that have gone, and with any new ones last on the tray. The notes, fragments and glue stay as they are now. While the fragments are the same, it's refused just when new glue is on a step that the move brought in, and that join isn't a step of the earlier order too. Dissolving alone never causes a refusal, and a refusal changes nothing. | If a fragment has been added or removed since: when new glue is in the way, that the subassemblies get their names back, and that a new fragment isn't taken for a removed one. |
| A proposed order has no warnings and every fragment exactly once, and one Undo takes it back. | An accepted proposal has no warnings and every fragment once, because that's checked on every call. It changes no glue, note or fragment. Undo, straight afterward, brings back the whole bench. An order that's said to work already has no warnings. | Which pieces it places, which subassemblies it keeps and adds, the order of the rows, and that any change withdraws the answer. |
| **Find an order** never says that no order works when one does. | Nothing. | This, and that each reason is the first that applies and names nothing needless. answers.tests compares them with a plain search, on random benches of up to twelve fragments. |
| Fitting the sketch never leaves fewer contacts meeting, and changes nothing else. | Only the letters' places change. No fewer contacts meet, because that's checked on every call. | That any more of them meet, working out which do, and that the letters can still be dragged and saved. |

**Nothing goes without a yes.** The claims in app.stet prove two more things about this tab, on Stet's experimental model of a page:

- The glue and the notes change only from their own controls, or when another specimen is put on the bench. That covers any control that's added later.
- The controls that clear the bench, dissolve a join, remove a contact, trap or fragment, discard unreadable work or fit the sketch all wait for a yes, and check for another tab's changes first.

It's only tested that the question is the right one, that the check finds such changes, and that each control makes just its own change. The claims wouldn't stop a control that's added later from fitting the sketch, or removing a fragment that has no notes, without asking.

That subassemblies nest properly isn't proved, but is checked on every change. The hints, the focus, what a screen reader is told, the drawings, the keys, that letters aren't cut off, saving, keeping and offering unreadable work, and refusing most kinds of damaged file are only tested. In print, only the lists of breaks are tested, and the rest has been looked at as a PDF from Chromium.

sessions.tests makes random changes to the order, the fragments, the notes and the glue, with undo and redo. After each, it compares the bench, its manual and its warnings with a plain model.

## Where the brief was silent

- Two fragments count as joined once they're in one piece, even if that's through others. A trapped piece is safe if it's already attached to either of them by then. One that's on the tray can be shut out.
- A fragment that's in one glued piece with both of its trap's fragments is in place, however it got there. So a step that was glued despite its lockout loses that warning once the fragment is marked glued in, and gets it back if the fragment comes free.
- Steps can be glued in any order, once both of their sides are whole. A lockout or a dead end can be marked after a question, since the glue may already be on. A step with no shared break can't be marked.
- Glued fragments share one row. A subassembly that has been glued into something larger is hidden in that piece's row, moves with it, and comes back if the join is dissolved.
- Any join can be dissolved, and the others go on holding. If that leaves a later join holding two separate pieces, each part has its own step, and is dissolved by itself.
- Removing a contact leaves any glue on its break, which holds until its join is dissolved. The question says so. If the contact is kept, its field starts afresh, without any letters that were typed there.
- Undo is only for the outline, goes back at most 200 moves, and lasts until a reload or another tab's change. It's refused while there's glue on a step that the move brought in, unless what's left of that join is a step of the earlier order too. So is Redo. Swapping a step's two sides doesn't make it a different step. A break that was glued afterward is never in the way while it has no step.
- If another tab changes the bench while a question is open, the answer isn't carried out, and the page says so.
- Each unreadable copy has its own warning, which isn't printed. If there's no room to save the bench beside one, nothing is saved until it's discarded.
- A close-up also shows any fragment that its step shuts out. If there's none, and its two sides don't meet in the sketch, it draws them side by side.
- A crowded row cuts its name short, and then its badges. Rows stop indenting after 13 levels, or 8 on a narrow screen. A glued piece's letters get two lines, so a large one can lose most of them if it's nested deep or shut out. On a phone, a piece of 25 that's five levels deep and shut out shows only its first four.
- **Find an order** has to place every linked piece. So it can say that no order works while your own has no warnings, if the rest can't be added. A trap whose piece nothing links to the others is a conflict by itself. A glued piece that stays on the tray can be in the way, since its steps are in the manual.
- A join is in the way only if the manual can't be cleared with it glued. Dissolving a join from under a later one can lift its warning, and then the later one isn't named. It can also free a fragment that was in place, and then the join that would shut that out is named too. Dissolving any join withdraws the list, so ask again for the rest.
- **Fit the sketch** leaves a sketch alone unless it finds a better one. If two thirds of the contacts meet already, it first tries to mend the sketch, and otherwise it starts afresh. Undo doesn't put the letters back.
- A hint goes when the order or the glue changes, and stays away until **Hint** is pressed again. While it shows, it follows the notes. Only that press gives it the focus.
- A trap that's half written is kept until a reload, or until this tab opens another specimen. If another tab opens one, its letters stay chosen, and then mean the new specimen's fragments.
- A new fragment gets the first free letter. Undoing an earlier move leaves it on the tray, even if that letter was a removed one's.
- Two subassemblies can have the same name. A large step between them then reads "Glue Shaft to Shaft", and only its diagram and its breaks tell them apart.
- A subassembly that's dropped on the tray is broken up, and so is one that's hidden in a piece that goes there. Nothing asks or says so, and dissolving the piece doesn't bring it back. Glued pieces stay whole there, and their joins come last in the manual.

## The code

In site/src, rules/ has the rules, starting from bench.stet, and drawing/ has the geometry. Neither has vars or views. rules/finder.stet finds an order or a dead end, with search.stet and layout.stet, and acceptance.stet states what accepting one does. rules/typed_list.stet reads typed letters, and typing.stet states what a list does. rules/soundness.stet states that the lockouts match the glue and that an order with no warnings can be built, and rules/proofs/ has the lemmas. workshop.stet is the state, and app.stet and views/ draw it.

The page uses Stet's look, tree_view, data_table, undo, uploads, icons, dialog, toasts, tabs, menus, tooltips, shortcuts and MultiSelect. It leaves out four parts that might have fitted:

- extra/sortable is for flat lists, and the outline is a tree.
- extra/diff_view compares text, and a proposed outline is shown as a tree, like the outline beside it.
- extra/panes fills a fixed box, and this page scrolls as a whole, stacks on a phone and prints.
- extra/zoomable would add little, since each diagram is already framed on its own step, and its panning would compete with dragging the letters.
