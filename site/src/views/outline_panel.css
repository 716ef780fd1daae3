.outline {
  display: flex;
  flex-direction: column;
  gap: 0.5rem;
  padding: 1rem 0.75rem 0.75rem;
  border: 1px solid var(--border);
  border-radius: var(--radius);
  background: var(--sheet);
}

header { display: flex; align-items: center; }
h2 { margin: 0 auto 0 0.35rem; font-size: 1.3rem; }
.hint { margin: 0 0.35rem; }

.rows { min-height: 0; }
.outline :global([role=treeitem]) { border-radius: 6px; }
.outline :global([role=treeitem]:not([aria-level="1"])) { cursor: grab; }
.outline :global([role=treeitem][aria-level="1"]) { background-color: var(--paper); }
.row-text { display: flex; flex: 1; align-items: center; gap: 0.5rem; min-width: 0; height: 1.75rem; }
.row-text.top { font-family: var(--font-heading); font-size: 1.05rem; }
.name, :is(.lettered, .badge) > span { overflow: hidden; text-overflow: ellipsis; white-space: nowrap; }

/* The manual goes by letters, so a crowded row cuts its name short, and then its badges. */
.name.lettered { display: flex; flex: 1 1 0; min-width: 2em; max-width: max-content; }
.name > span.letter { flex: none; white-space: pre; }
.badge { flex: 0 1 auto; min-width: 0; overflow: hidden; }
.badge.warning { flex: 1 1 0; min-width: 1.8rem; max-width: max-content; }

/* A piece's letters may take two lines, which is all that a row has room for. */
.name.letters {
  display: -webkit-box;
  flex: none;
  max-width: max(2em, 100% - 5.25rem);
  line-height: 1;
  white-space: normal;
  overflow-wrap: anywhere;
  -webkit-box-orient: vertical;
  -webkit-line-clamp: 2;
}

.letters.many { font-size: 0.68rem; }
.name.letters:has(~ .danger) { max-width: max(2em, 100% - 9.75rem); }

/* The indent stops before it would push a letter out of sight. */
.outline :global([role=treeitem]) { --shown-depth: min(var(--depth), 8); }
.outline :global([role=treeitem] > *) { --depth: var(--shown-depth); }

/* In a short window the rows stay compact, so that the tray is in sight. */
@media (min-height: 52rem), (max-width: 56rem) {
  .outline :global([role=treeitem]) { height: 2.25rem; }
}

@media (min-width: 56rem) {
  .outline { position: sticky; top: 1rem; max-height: calc(100dvh - 5.5rem); }
  .outline :global([role=treeitem]) { --shown-depth: min(var(--depth), 13); }
}
