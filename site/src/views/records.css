.records { display: grid; grid-template-columns: minmax(0, 1fr); gap: 0.4rem }
h3 { font-size: 1rem }
ul { margin: 0; padding: 0; list-style: none }
li { display: flex; align-items: start; gap: 0.7rem; margin: 0; padding-block: 0.3rem; border-top: 1px solid var(--border); font-size: 0.9rem }
.record { flex: 1; min-width: 0; overflow-wrap: anywhere }
