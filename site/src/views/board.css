.board { display: block; width: 100%; height: 100%; user-select: none }
.huddle { fill: var(--comb) }
.bond { stroke: #7d6146; stroke-width: 4 }
.walker { pointer-events: none; transition: transform 0.45s ease-in-out }
