.at-stake { display: grid; grid-template-columns: minmax(0, 1fr); gap: 0.7rem }

/* Five verdicts fit beside the queue only if their titles can wrap. */
.at-stake :global(thead th), .at-stake :global(thead th *) { white-space: normal }

@media (min-width: 60rem) {
  .at-stake :global(thead th:nth-child(n + 3)) { width: 15.5% }
}
