.proposal {
  display: grid;
  grid-template-columns: repeat(auto-fit, minmax(min(19rem, 100%), 1fr));
  align-items: start;
  gap: 0.5rem 1.5rem;
}

p { margin: 0 0 0.5rem; }

.proposed-rows { max-height: 70dvh; border-radius: var(--radius); background: var(--paper); }
.proposed-row { display: flex; flex: 1; align-items: center; gap: 0.5rem; min-width: 0; height: 1.75rem; }
strong { overflow: hidden; text-overflow: ellipsis; white-space: nowrap; }

/* The indent stops before it would push a letter out of sight. */
.proposal :global([role=treeitem]) { --shown-depth: min(var(--depth), 8); }
.proposal :global([role=treeitem] > *) { --depth: var(--shown-depth); }
