.summary { display: flex; flex-wrap: wrap; gap: 1rem }
.summary .card { flex: 1 1 19rem }
.card { display: flex; flex-direction: column; gap: 0.7rem }
.totals { display: flex; justify-content: space-between; gap: 1rem }
.totals b { display: block; font-size: 2.3rem; line-height: 1.1; color: var(--result) }
.proportions { display: flex; height: 0.7rem; border-radius: 1rem; overflow: hidden }
.proportions span { background: var(--result); print-color-adjust: exact }
.standings { display: flex; flex-wrap: wrap; justify-content: space-between; gap: 0.3rem 1rem; padding-top: 0.7rem; border-top: 1px solid var(--border) }
ul { display: grid; gap: 0.3rem; margin: 0; padding: 0; list-style: none }
li { display: flex; flex-wrap: wrap; justify-content: space-between; gap: 0 1rem; margin: 0; overflow-wrap: anywhere }
li .detail { flex-basis: 100% }

/* Eight columns fit A4 only if they're close together. */
@media print {
  .everyone :global(:is(th, td)) { padding-inline: 0.3rem }
}
