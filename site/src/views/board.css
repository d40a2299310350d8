.board {
  display: block;
  width: 100%;
  height: 100%;
  user-select: none;
  touch-action: manipulation;
  -webkit-tap-highlight-color: transparent;
}

.huddle { fill: var(--comb) }
.bond { stroke: #7d6146; stroke-width: 4 }

.urging {
  stroke: var(--site);
  stroke-width: 6;
  stroke-linecap: round;
  stroke-dasharray: 0.1 10;
  animation: flow 0.6s linear infinite;
}

.walker { pointer-events: none; transition: translate 0.4s ease-in-out }
.walker.oak { --lunge: 14px }
.walker.tower { --lunge: -14px }
.butting > g { animation: butt 0.2s 0.35s 2 }

.cry {
  fill: #fff;
  stroke: var(--site-deep);
  stroke-width: 7;
  stroke-linejoin: round;
  paint-order: stroke;
  font-size: 23px;
  font-weight: 800;
  text-anchor: middle;
  opacity: 0;
  animation: cry 1.3s ease-out;
}

@keyframes flow { to { stroke-dashoffset: -10.1 } }
@keyframes butt { 50% { translate: var(--lunge) 12px } }
@keyframes cry { 25%, 70% { opacity: 1 } to { translate: 0 -22px } }
