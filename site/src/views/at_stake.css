.at-stake { display: grid; grid-template-columns: minmax(0, 1fr); gap: 0.7rem; margin-top: 0.5rem }
