aside { display: grid; grid-template-columns: minmax(0, 1fr); gap: 0.7rem }
h3 { margin-top: 0.6rem; font-size: 0.85rem; color: var(--muted-foreground) }
.progress { display: flex; align-items: center; gap: 0.6rem; white-space: nowrap }
progress { flex: 1; min-width: 0 }
.suspects { display: grid; gap: 0.5rem }
.others { display: flex; flex-wrap: wrap; gap: 0.35rem }
.others button { flex: none; min-width: 3.85rem }

.suspect {
  display: grid;
  grid-template-columns: minmax(0, 1fr);
  align-content: start;
  gap: 0.2rem;
  padding: 0.7rem 0.8rem;
  border: 1px solid var(--border);
  border-radius: var(--radius);
  background: var(--card);
  text-align: start;
  --gap: 0.25rem;
}

.suspect:hover { border-color: var(--input) }
button[aria-current] { border-color: var(--ring); background: var(--selected); box-shadow: 0 0 0 1px var(--ring) inset }

@media (min-width: 60.01rem) {
  aside { position: sticky; top: 1rem; max-height: calc(100dvh - 2rem); overflow-y: auto }
}

@media (max-width: 60rem) {
  .suspects { grid-auto-flow: column; grid-auto-columns: 16rem; overflow-x: auto }
  .others { flex-wrap: nowrap; overflow-x: auto }
  h3 { margin: 0 }
}
