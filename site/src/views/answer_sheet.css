.trainee { color: inherit; font-weight: 600; text-align: start; text-decoration-color: var(--border); white-space: normal }
.trainee:hover { text-decoration-color: currentColor }

.answer-sheet { display: grid; gap: 0.8rem }
.marks .detail { margin-top: 0.3rem }
h3 { font-size: 1rem }
ol { margin: 0; padding: 0; list-style: none }
li { display: flex; align-items: center; gap: 0.7rem; margin: 0; padding-block: 0.3rem; border-top: 1px solid var(--border); font-size: 0.9rem }
li b { flex: none; display: grid; place-items: center; width: 1.6rem; height: 1.6rem; border-radius: 0.4rem; background: var(--accent) }
.question { flex: 1 }
.mark { color: var(--result) }
.given { display: grid; text-align: end }
