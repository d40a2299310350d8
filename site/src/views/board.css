.board {
  display: block;
  width: 100%;
  height: 100%;
  user-select: none;
  touch-action: manipulation;
  -webkit-tap-highlight-color: transparent;
}

.huddle { fill: var(--comb) }
.bond { stroke: #7d6146; stroke-width: 4 }

.urging {
  stroke: var(--site);
  stroke-width: 6;
  stroke-linecap: round;
  stroke-dasharray: 0.1 10;
  animation: flow 0.6s linear 12;
}

.walker { pointer-events: none; transition: translate 0.4s ease-in-out }
.butting > g { animation: butt 0.2s 0.35s 2 }

.cry {
  fill: #fff;
  stroke: var(--site-deep);
  stroke-width: 7;
  stroke-linejoin: round;
  paint-order: stroke;
  font-size: 23px;
  font-weight: 800;
  text-anchor: middle;
  opacity: 0;
  animation: cry 1.3s ease-out;
}

.name-tag { pointer-events: none }
.name-tag rect { fill: var(--cream); stroke: #21150e; stroke-width: 1.5 }
.name-tag text { fill: #21150e; font-size: 18px; font-weight: 700; letter-spacing: -0.3px; text-anchor: middle }
.held-out rect { fill: var(--marked) }

/* The cluster fades while the swarm takes off, and comes back so that the end can be studied. */
.departed .crowd, .departed .huddle { animation: fade-away 7s 0.9s }
.across { animation: across 2.2s var(--delay) cubic-bezier(0.5, -0.7, 0.5, 1.3) }
.down { opacity: 0; animation: down 2.2s var(--delay) cubic-bezier(0.6, -0.5, 0.7, 1) }
.beacon { fill: var(--site); opacity: 0; transform-box: fill-box; transform-origin: center; animation: beacon 2s 4 }
#flight { pointer-events: none }

@keyframes fade-away { 25%, 75% { opacity: 0.12 } }
@keyframes across { to { translate: var(--across) 0 } }
@keyframes down { from { opacity: 1 } to { opacity: 1; translate: 0 var(--down); scale: 0.25 } }
@keyframes beacon { from { opacity: 0.7 } to { scale: 3 } }
@keyframes flow { to { stroke-dashoffset: -10.1 } }
@keyframes butt { 50% { translate: 0 16px } }
@keyframes cry { 25%, 70% { opacity: 1 } to { translate: 0 -22px } }
