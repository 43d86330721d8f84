.squares { display: grid; grid-template-columns: repeat(auto-fill, minmax(14px, 1fr)); gap: 3px }
.crowded { grid-template-columns: repeat(auto-fill, 5px); gap: 1px }

.square {
  display: grid;
  place-items: center;
  aspect-ratio: 1;
  border-radius: 22%;
  background: color-mix(in srgb, var(--result) 32%, var(--card));
  color: var(--card);
  font-size: 10px;
  font-weight: 700;
  line-height: 1;
  transition: background 0.25s;
}

/* A sign in each square tells the results apart without their colors. */
.square::after { content: var(--result-sign) }
.crowded .square::after { content: none }
.changed { background: var(--result) }

.tally { display: flex; flex-wrap: wrap; gap: 0 0.7rem; font-size: 0.88rem; color: var(--muted-foreground) }
.tally b { font-size: 1.3rem; color: var(--result) }
.moves { display: flex; flex-wrap: wrap; gap: 0.25rem }
.moves .badge { white-space: normal }
.recalled, .untested { font-size: 0.85rem; font-weight: 600; line-height: 1.3; color: var(--warning) }
