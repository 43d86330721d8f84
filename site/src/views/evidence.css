.evidence { display: grid; grid-template-columns: minmax(0, 1fr); gap: 0.5rem }
h2 { font-size: 1rem }
.heading { min-height: 2.3rem }
.sign { display: flex; gap: 0.6rem; padding: 0.6rem 0.8rem; border-radius: var(--radius); background: var(--warning-soft) }
.sign :global(svg) { flex: none; margin-top: 0.2rem; color: var(--warning) }
.charts { display: flex; flex-wrap: wrap; gap: 1rem 2rem; margin-top: 0.3rem }
.choices, .classes { display: flex; flex-direction: column; gap: 0.4rem; min-width: 0 }
.choices { flex: 100 1 36rem }
.classes { flex-grow: 1 }
