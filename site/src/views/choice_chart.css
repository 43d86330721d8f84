.choice-chart { overflow-x: auto; --dot: 10px; --ink: var(--other-answer) }
.crowded { --dot: 4px }
table { display: table; width: 100% }
th, td { height: auto; padding: 0.45rem 0.4rem; vertical-align: middle; white-space: normal }
th:first-child { width: 32% }
tbody th { color: var(--foreground); font-weight: 400; font-size: 0.9rem; line-height: 1.25 }
tbody tr { height: 2.9rem }
td { width: 17% }
.keyed { --ink: var(--keyed-answer); background: color-mix(in srgb, var(--ink) 8%, transparent) }

.option { display: flex; align-items: center; gap: 0.55rem }
.option b { flex: none; display: grid; place-items: center; width: 1.6rem; height: 1.6rem; border-radius: 0.4rem; background: var(--accent) }
.keyed b { background: var(--ink); color: var(--card) }
.option em { color: var(--ink); font-size: 0.72rem; font-style: normal; font-weight: 700; text-transform: uppercase }

.cell { display: flex; align-items: center; gap: 0.4rem }
.count { flex: none; min-width: 2ch; font-weight: 600; text-align: end; font-variant-numeric: tabular-nums }
.zero { color: var(--muted-foreground); font-weight: 400 }
.dots { display: flex; flex-wrap: wrap; gap: calc(var(--dot) / 4) }
.dot { width: var(--dot); height: var(--dot); border-radius: 50%; background: var(--ink) }
.dot:hover { outline: 2px solid var(--foreground) }
.blank .dot { background: none; box-shadow: 0 0 0 1.5px var(--input) inset }

.tight:not(.crowded) { --dot: 7px }
.tight td { vertical-align: top }
.tight .cell { flex-direction: column; align-items: start; gap: 0.1rem; min-width: 2.3rem }
.tight .count { text-align: start }

/* With many classes the chart scrolls, and each row's answer stays in view. */
.tight th:first-child { position: sticky; left: 0; min-width: 8rem; background: var(--card) }

@media (max-width: 40rem) {
  .choice-chart:not(.crowded) { --dot: 7px }
  .cell, .option { flex-direction: column; align-items: start; gap: 0.1rem }
  .count { text-align: start }
  thead th, thead small { font-size: 0.7rem }
  tbody th { font-size: 0.8rem }
  th, td { padding-inline: 0.25rem }
}
