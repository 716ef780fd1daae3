.steps {
  display: grid;
  grid-template-columns: repeat(auto-fill, minmax(min(15.5rem, 100%), 1fr));
  gap: 1rem;
  margin: 0;
  padding: 0;
  list-style: none;
}

.step {
  display: flex;
  flex-direction: column;
  gap: 0.5rem;
  margin: 0;
  padding: 0.85rem 1rem;
  border: 1px solid var(--border);
  border-radius: var(--radius);
  background: var(--sheet);
  overflow-wrap: anywhere;
  break-inside: avoid;
  scroll-margin: 1rem;
}

.step.warned { border-color: var(--alarm); box-shadow: 0 0 0 1px var(--alarm); }
.step:focus { outline: 3px solid var(--primary); outline-offset: 2px; }

header, footer { display: flex; align-items: center; justify-content: space-between; gap: 0.75rem; }
footer { min-height: 2rem; margin-top: auto; }
h3 { flex: none; margin: 0; font-size: 1.9rem; line-height: 1; }
.warned h3 { color: var(--alarm); }
p { margin: 0; }

.section {
  color: var(--muted-foreground);
  font-size: 0.72rem;
  letter-spacing: 0.08em;
  text-transform: uppercase;
}

.problem {
  display: grid;
  grid-template-columns: auto 1fr;
  gap: 0.45rem;
  color: var(--alarm);
  font-size: 0.85rem;
}

.problem :global(svg) { margin-top: 0.2em; }
.too-late { color: var(--alarm); font-size: 0.85rem; }
.breaks { color: var(--muted-foreground); }
footer > :global(:is(button, .waiting)) { flex: none; }

.step.glued { background: color-mix(in oklab, var(--glue) 11%, var(--sheet)); }

.stamp {
  display: flex;
  flex: none;
  align-items: center;
  gap: 0.2rem;
  margin-right: auto;
  padding: 0 0.45rem;
  border: 2px solid;
  border-radius: 4px;
  color: var(--glue-text);
  font-size: 0.75rem;
  font-weight: 700;
  letter-spacing: 0.08em;
  text-transform: uppercase;
  rotate: -5deg;
}
