.fragment { display: flex; align-items: center; gap: 0.5rem; white-space: normal; overflow-wrap: anywhere; }
