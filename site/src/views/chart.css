header { display: flex; justify-content: space-between; align-items: baseline }
h2 { margin: 0; font-size: 1.1rem }
small, #peak { color: var(--muted-foreground) }
#peak { min-height: 2lh; margin: 0; font-size: 0.85rem; line-height: 1.35; text-wrap: balance }
svg { width: 100%; height: 100%; min-height: 0 }
text { fill: var(--muted-foreground); font-size: 11px }
.crowded text { font-size: 8.5px }
.round, .total { text-anchor: middle }
.current .round { fill: var(--foreground); font-size: 13px; font-weight: 800 }
.total { fill: var(--site-text); stroke: var(--panel); stroke-width: 3; paint-order: stroke; font-weight: 700 }
.quorum { stroke: var(--site-text); stroke-dasharray: 3 4 }
rect { stroke: var(--panel) }
.forecast rect { opacity: 0.5 }
.shade-0 { fill: color-mix(in srgb, var(--site), var(--site-deep) 70%) }
.shade-1 { fill: var(--site) }
.shade-2 { fill: color-mix(in srgb, var(--site), var(--site-deep) 35%) }
