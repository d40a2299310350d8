.tally { display: grid; grid-template-columns: auto 1fr auto; align-items: baseline; gap: 0.1rem 0.6rem }
h2 { margin: 0; color: var(--site-text); font-size: 1.2rem }
p, small { margin: 0; color: var(--muted-foreground) }
b { color: var(--site-text); font-size: 1.4rem; line-height: 1.1 }
svg { grid-column: 1 / -1; width: 100% }
path { fill: transparent; stroke: light-dark(#d9cdb6, #4d4034); stroke-width: 1.3; transition: 0.4s }
.filled { fill: var(--site); stroke: var(--site-text) }
.tiring { fill-opacity: 0.3; stroke-dasharray: 3 2.5 }
