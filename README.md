# Fossil Gluing Order

Glue two pieces of a fossil bone too early, and the wedge that belongs between them may never go in. This page turns an outline of fragments into a workshop manual, and points to the step that would shut a piece out or join pieces with no shared break. It opens on a made-up femur that has one lockout to solve.

It runs in the browser, has no server, and is written in Stet. Stet's pages are experimental, and this one has only been tried in Chromium.

    stet run --watch    # serves it on port 8080, with Node 22.15 or later
    stet prove          # proves the claims
    stet test           # runs the tests, which need Chromium
    stet release        # writes the site to site/dist

## Using it

1. Under **Fitting notes**, record which fragments touch, and which are trapped once two others are joined.
2. Under **Gluing order**, drag fragments into subassemblies, or onto the loose tray. Alt+Shift and an arrow moves a row too, and so does its ⋯ menu. Ctrl+Z or ⌘Z undoes a move.
3. Read the verdict at the top. **Hint** looks for one move that helps, and **Dry run** plays the order on the whole bone.
4. In the **Workshop manual**, press **Mark glued** as you work, and **Dissolve** when you've taken a join apart.

The browser keeps one specimen. You can start your own, with up to 26 fragments, save it as a file, and print its manual. The drawing is always a sketch of a femur, which you reshape by dragging its letters. Warnings come from the notes, and never from the drawing.

## The rules

The proofs are about the functions in site/src/rules, for calls that return. That the page calls them properly, and draws what they give, is only tested.

| Rule | Proved | Only tested |
|-|-|-|
| Every fragment appears exactly once, in the outline or on the tray. | It holds after every change, undo and load, and each fragment is in just one of the rows that are given to the page. | A move lands where it was dropped. |
| Glued pieces move as one until the join is dissolved. | Two fragments that are glued are in the same row, whatever the outline is. Only dissolving removes a join, and it removes no other. | Marking a step glues its shared breaks, and dissolving frees the fragments that nothing else holds. |
| Undo restores the order and its warnings, and erases no notes. | Restoring an order leaves the notes, fragments and glue alone. If it succeeds, and no fragment has been added or removed, the outline is exactly the earlier one. It's never refused if the glue is as it was, and a refusal changes nothing. | Keeping the history, and which undos are refused after gluing. |
| A warning points to the exact step. | For any list of steps, a lockout is reported at just the first one that leaves a trap's two fragments joined without its piece. A missing break is reported at just those whose sides have no noted contact. So nobody who stops at the first warning shuts out a noted piece. | Turning the outline into steps, by examples and by random sessions in which a model follows the manual. |

That subassemblies nest properly isn't proved, but is checked on every change. The hints, the wording, the drawings, saving, and refusing other kinds of damaged file are only tested. The print styles have only been looked at on a screen.

## Where the brief was silent

- Two fragments count as joined once they're in one piece, even if that's through others. A trapped piece is safe if it's already attached to either of them by then. One that's on the tray can be shut out.
- Steps can be glued in any order, once both of their sides are whole. Marking a lockout asks first, since the glue may already be on. A step with no shared break can't be marked.
- Glued fragments share one row. A subassembly that has been glued into something larger leaves the outline, and comes back if that join is dissolved before the next move.
- Any join can be dissolved, and the others go on holding.
- Undo is only for the outline, and lasts until a reload or another tab's change. It's refused while a join that has been glued since wasn't a step of the earlier order.
- A subassembly that's dropped on the tray is broken up. Glued pieces stay whole there, and their joins come last in the manual.

## The code

In site/src, rules/ has the rules, starting from bench.stet, and drawing/ has the geometry. Neither has vars or views. workshop.stet is the state, and app.stet and views/ draw it.

The page uses Stet's look, tree_view, data_table, undo, uploads, icons, dialog, toasts, tabs, menus, tooltips, shortcuts and MultiSelect. It leaves out three parts that might have fitted:

- extra/sortable is for flat lists, and the outline is a tree.
- extra/panes fills a fixed box, and this page scrolls as a whole, stacks on a phone and prints.
- extra/zoomable would add little, since each diagram is already framed on its own step, and its panning would compete with dragging the letters.
