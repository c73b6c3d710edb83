.crate { padding-block: 1rem; break-inside: avoid; overflow-wrap: anywhere; --scoop-size: 1.5rem }
ul { margin: 0.5rem 0 0; padding: 0; list-style: none }
li { display: flex; align-items: center; gap: 0.5rem; min-height: 2rem; margin: 0 }
li > p { flex: 1; margin: 0 }
