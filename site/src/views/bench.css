.bench { display: grid; grid-template-columns: minmax(0, 1fr); gap: 0.7rem; max-width: none }
.verdicts { display: grid; grid-template-columns: repeat(auto-fill, minmax(13rem, 1fr)); gap: 0.7rem }

.verdict {
  display: flex;
  flex-direction: column;
  gap: 0.5rem;
  padding: 0.85rem;
  border: 1px solid var(--border);
  border-radius: calc(var(--radius) + 2px);
  background: var(--card);
  cursor: pointer;
  transition: box-shadow 0.15s;
}

.verdict:hover { border-color: var(--input) }
.verdict.chosen { border-color: var(--ring); box-shadow: 0 0 0 2px var(--hi-vis) }
.verdict label { font-weight: 700; cursor: pointer }
.terms { display: flex; align-items: center; gap: 0.4rem; min-height: 2rem; color: var(--muted-foreground); font-size: 0.9rem; line-height: 1.1 }
.all-choices, .still-missed { font-size: 0.85rem; font-weight: 600; line-height: 1.3 }
select { width: auto; min-width: 0; height: 2rem; min-height: 0; padding-block: 0 }
.record input { flex: 1 1 16rem; max-width: none }

/* Each title has room for two lines, so that the squares of neighboring cards line up. */
@media (min-width: 28rem) {
  .verdict label { min-height: 2lh; line-height: 1.25 }
}

@media (min-width: 78rem) {
  .verdicts { grid-template-columns: repeat(5, minmax(0, 1fr)); gap: 0.5rem }
  .verdict { padding: 0.7rem }
}
