@import "stet/look";

@palette { color: #f2b01e; gray: warm }

:root {
  --font-size: 15px;
  --hi-vis: #f2b01e;

  /* Answers aren't green and red, since the key may be what's wrong. Those are for results. */
  --keyed-answer: light-dark(#2563a8, #7db4f0);
  --other-answer: light-dark(#d9822b, #e8a158);
}

:root, body { background: var(--sidebar) }
h1, h2, h3, p { margin: 0 }
h1 { font-size: 1.5rem }

/* A data table paints its rows in the page's color, unless it's told that it's on a card. */
.card { --background: var(--card) }

/* Fixed columns clip, so each grows to fit its entries, and those that wrap give way, which keeps a
   table on the paper. A column that's given a `width` is still clipped to it. */
.data-table table { table-layout: auto; min-width: 0 }
.data-table .wrap { min-width: 0 }

.must-know {
  padding: 0.1rem 0.4rem;
  border-radius: 0.25rem;
  background: light-dark(#1c1a17, #3d3219);
  color: var(--hi-vis);
  font-size: 0.66rem;
  font-weight: 700;
  letter-spacing: 0.04em;
  text-transform: uppercase;
  white-space: nowrap;
}

.passed { --result: light-dark(#1a7f45, #5fd08a); --result-sign: "✓" }
.on_hold { --result: light-dark(#9a6700, #f2c04a); --result-sign: "?" }
.failed { --result: light-dark(#c4302b, #ff8a80); --result-sign: "✕" }

/* On the right, a toast would cover the button that records the next verdict. */
.toasts { --toasts-inset: auto auto 1rem 1rem; width: 17.5rem }

/* A question may have a line for each trainee. They scroll, so that it opens at its title. */
.confirm p { max-height: 55dvh; overflow-y: auto; overflow-wrap: anywhere; white-space: pre-line }

/* A second line in a table's cell. */
.detail { display: block; color: var(--muted-foreground); font-size: 0.78rem; line-height: 1.3 }

@media print {
  :root { --font-size: 12px }
  :root, body { background: none }
  .no-print { display: none }
}
