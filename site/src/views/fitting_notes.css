.notebook { display: flex; flex-wrap: wrap; align-items: start; gap: 1rem; }

section {
  display: flex;
  flex: 1 1 19rem;
  flex-direction: column;
  gap: 0.75rem;
  min-width: 0;
  padding: 1rem;
  border: 1px solid var(--border);
  border-radius: var(--radius);
  background: var(--sheet);
}

section.contacts { flex: 2 1 32rem; }
h2 { margin: 0; font-size: 1.3rem; }
