.letters-field p { margin: 0.35rem 0 0; font-size: 0.85rem; }
