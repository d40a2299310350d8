/* The look fades whatever is disabled, but a bee who's out of reach still has to be read. */
.bee { outline: none; opacity: 1; cursor: default }
.cell { fill: transparent; stroke: transparent; stroke-width: 2; stroke-linejoin: round; transition: 0.2s }
.choice { cursor: pointer }
.subject .cell { fill: #fff3d614 }
.choice .cell { fill: color-mix(in srgb, var(--site) 10%, #ffffff1c); stroke: color-mix(in srgb, var(--site) 40%, #ffffff90) }
.marked .cell { fill: color-mix(in srgb, var(--marked) 30%, transparent); stroke: var(--marked); stroke-width: 5 }
.choice.subject .cell { fill: #fff3d640; stroke: #fff; stroke-width: 3 }
.hinted .cell { fill: #9dffb040; stroke: #9dffb0; stroke-width: 5; animation: pulse 0.7s 6 alternate }
.bee:focus-visible .cell { stroke: #fff; stroke-width: 5 }

/* Only her cell takes a press, since her ripple and her badge reach beyond it. */
.bee { pointer-events: none }
.cell { pointer-events: auto }

.cross { stroke: #ff5d47; stroke-width: 8; stroke-linecap: round }

/* The prospects appear in the order in which the bees would join. */
.prospect, .averted { animation: appear 0.2s calc(var(--step) * 80ms) backwards }
.halo { fill: none }
text { font-size: 16px; font-weight: 800; text-anchor: middle }

/* What the move changes is solid and bright, and what would happen anyway is hollow and dim. */
.changed .halo { fill: var(--site); fill-opacity: 0.28; stroke: var(--site); stroke-width: 3.5; stroke-dasharray: 5 5.4 }
.changed rect { fill: var(--site); stroke: #fff; stroke-width: 2 }
.changed text { fill: #21150e }
.same rect { fill: var(--comb); stroke: var(--site); stroke-opacity: 0.45 }
.same text { fill: var(--site); fill-opacity: 0.8; font-weight: 500 }
.averted rect { fill: var(--comb); stroke: #ff5d47; stroke-width: 2.5 }
.averted text { fill: var(--site); text-decoration: line-through }

@keyframes appear { from { opacity: 0; scale: 0.6 } }
@keyframes pulse { to { stroke-opacity: 0.35 } }
