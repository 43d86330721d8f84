section { display: grid; grid-template-columns: minmax(0, 1fr); gap: 0.6rem }
.urgent h2 { color: var(--destructive) }

/* The two tables' columns line up. */
@media (min-width: 60rem) {
  section :global(thead th) { width: 17% }
  section :global(thead th:nth-child(n + 4)) { width: 24.5% }
}
