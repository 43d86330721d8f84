.at-stake { display: grid; grid-template-columns: minmax(0, 1fr); gap: 0.7rem }

@media (min-width: 60rem) {
  .at-stake :global(thead th:nth-child(n + 3)) { width: 19% }
}
