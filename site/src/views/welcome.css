.welcome { display: grid; grid-template-columns: repeat(auto-fit, minmax(min(26rem, 100%), 1fr)); gap: 1.25rem; align-items: center; padding-block: 0.5rem }
.pitch { display: grid; gap: 1.1rem; max-width: 36rem }
h1 { font-size: clamp(2rem, 4vw, 3.1rem); font-weight: 800; line-height: 1.15; letter-spacing: -0.02em }
mark { padding-inline: 0.15em; background: var(--hi-vis); color: #1c1a17; white-space: nowrap }
p { font-size: 1.08rem; color: var(--muted-foreground) }
figure { display: grid; grid-template-columns: minmax(0, 1fr); gap: 0.5rem; margin: 0 }
