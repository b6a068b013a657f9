.points { margin: 0; padding: 0; list-style: none; }
li { display: grid; grid-template-columns: 3.25rem 1fr; align-items: baseline; justify-items: start; margin: 0 0 0.4rem; break-inside: avoid; }
