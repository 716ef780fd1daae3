.verdict {
  display: grid;
  grid-template-columns: auto minmax(0, 1fr) auto;
  align-items: center;
  gap: 0.4rem 0.7rem;
  min-height: 3.25rem;
  padding: 0.6rem 1rem;
  border-radius: var(--radius);
  background: var(--alarm-wash);
  color: var(--alarm);
  font-size: 1.05rem;
  overflow-wrap: anywhere;
  transition: background-color 0.3s;
}

.verdict.sound { background: light-dark(#deecd9, #1e3222); color: light-dark(#25592e, #a4dcab); }

p { margin: 0; }
.findings { font-weight: 600; }
.link { color: inherit; font: inherit; text-decoration: underline; }

.helpers { display: flex; gap: 0.5rem; }

@media (max-width: 36rem) {
  .helpers { grid-column: 2 / -1; }
}

.suggestion {
  display: flex;
  flex-wrap: wrap;
  grid-column: 2 / -1;
  align-items: center;
  justify-content: space-between;
  gap: 0.5rem;
  color: var(--foreground);
  font-size: 0.9rem;
}

.finding { display: flex; flex-wrap: wrap; align-items: baseline; column-gap: 0.6rem; }
.reason { font-size: 0.9rem; font-weight: 400; }

@media screen {
  .findings { max-height: 6.5rem; overflow-y: auto; }
}
