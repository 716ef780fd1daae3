.inner-breaks { display: grid; gap: 1rem; outline: none; }

section {
  padding: 0.85rem 1rem;
  border: 1px solid var(--border);
  border-radius: var(--radius);
  background: var(--sheet);
}

section.dry-breaks { border: 1px dashed var(--glue-text); }
section.late-joins { background: color-mix(in oklab, var(--glue) 11%, var(--sheet)); }

h3 { margin: 0; font-size: 1.3rem; break-after: avoid; }
p, ul { margin: 0; padding: 0; }
li { display: flex; align-items: center; gap: 0.75rem; margin: 0.5rem 0 0; break-inside: avoid; }
li > :global(*) { flex: none; }
li > span { flex: 1; min-width: 0; overflow-wrap: anywhere; }
li:focus { outline: 3px solid var(--primary); outline-offset: 2px; }
