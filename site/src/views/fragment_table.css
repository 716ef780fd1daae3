.fragment { display: flex; align-items: center; gap: 0.5rem; white-space: normal; overflow-wrap: anywhere; }
.row-buttons { display: flex; justify-content: end; }
.row-buttons button.icon { margin: 0; }
