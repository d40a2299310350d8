#thoughts { display: grid; grid-template-columns: 2.6rem 1fr; align-content: center; gap: 0 0.6rem; min-height: 3.9rem }
svg { grid-row: span 2; align-self: center; width: 100%; border-radius: 50% }
p { margin: 0; font-size: 0.9rem; line-height: 1.4 }
b { color: var(--site-text) }
.sum { color: var(--muted-foreground) }
