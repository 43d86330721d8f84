.class-chart { flex: 1; display: flex; min-height: 10rem; max-height: 18rem; margin: 0; padding: 0; list-style: none; overflow-x: auto }
li { flex: 1 0 2.8rem; display: flex; flex-direction: column; gap: 0.35rem; min-width: 0; margin: 0; text-align: center }
.track { position: relative; flex: 1; margin-top: 1.5rem; border-bottom: 1px solid var(--input) }
.bar { position: absolute; inset: auto 20% 0; border-radius: 0.3rem 0.3rem 0 0; background: var(--keyed-answer) }
.bar span { position: absolute; inset: auto -0.6rem 100%; font-size: 0.9rem; font-weight: 600 }
.dropped .bar { background: repeating-linear-gradient(-45deg, var(--keyed-answer) 0 5px, color-mix(in srgb, var(--keyed-answer) 45%, var(--card)) 5px 10px) }
.dropped span { color: var(--destructive) }
small { height: 2.4em; padding-inline: 2px; line-height: 1.2; overflow: hidden; font-size: 0.76rem; color: var(--muted-foreground); text-overflow: ellipsis }
