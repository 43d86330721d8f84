main, .bar { max-width: 88rem; margin-inline: auto; padding-inline: clamp(1rem, 2.5vw, 2rem) }
main { padding-block: 1.5rem 4rem }
.screen { display: grid; grid-template-columns: minmax(0, 1fr); gap: 1.25rem; padding: 0 }

.masthead { background: #1c1a17 }
.masthead::after {
  content: "";
  display: block;
  height: 6px;
  background: repeating-linear-gradient(-45deg, var(--hi-vis) 0 10px, #1c1a17 10px 20px);
}

.bar { display: flex; flex-wrap: wrap; align-items: center; justify-content: space-between; gap: 0.25rem 2rem; padding-block: 0.6rem; background: none; color: var(--foreground) }
.bar :global([role=tablist]) { border: 0; box-shadow: none; margin: 0 }
.name { display: flex; align-items: center; gap: 0.7rem; line-height: 1.25 }
.name :global(svg) { flex: none; width: 1.9rem; height: 1.9rem; color: var(--hi-vis) }
.name strong { font-size: 1.05rem }
.name small { display: block; color: var(--muted-foreground); overflow-wrap: anywhere }

@media print {
  .masthead { print-color-adjust: exact }
  .bar :global([role=tablist]) { display: none }
}
