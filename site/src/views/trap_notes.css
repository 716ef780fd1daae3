.traps :is(div, .rule, small) { white-space: normal; overflow-wrap: anywhere; }

form {
  display: flex;
  flex-direction: column;
  gap: 0.6rem;
  padding-top: 0.9rem;
  border-top: 1px solid var(--border);
}

form > * { margin: 0; }

/* A long name wraps, since its letter is at the end. */
select { height: auto; white-space: normal; overflow-wrap: anywhere; }
