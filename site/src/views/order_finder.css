.answer {
  display: grid;
  grid-template-columns: minmax(0, 1fr);
  gap: 0.5rem;
  padding: 0.85rem 1rem;
  border: 2px solid var(--primary);
  border-radius: var(--radius);
  outline: none;
  background: var(--sheet);
  overflow-wrap: anywhere;
}

header { display: flex; align-items: center; gap: 0.5rem; }
header > button { flex: none; }
h2 { margin: 0 auto 0 0; font-size: 1.3rem; }
p { margin: 0; }
