.morning { --zenith: #a9d6e8; --horizon: #fdecc8 }
.midday { --zenith: #8cc8ec; --horizon: #e6f4ec }
.afternoon { --zenith: #9dbfdc; --horizon: #ffdf9f }
.dusk { --zenith: #655f9c; --horizon: #ffab78; --light: 0.8 }
.night { --zenith: #151a38; --horizon: #454373; --light: 0.45 }

stop { transition: stop-color 2s }
.zenith { stop-color: var(--zenith) }
.horizon { stop-color: var(--horizon) }
.sun { fill: #fffbe0; transition: transform 1.2s, opacity 2s }
.night .sun { opacity: 0 }
.dusk .land, .night .land, .land.dusk, .land.night { filter: brightness(var(--light)) }
.sign { fill: #fffbe9; stroke: #3f6535; stroke-width: 5; stroke-linejoin: round; paint-order: stroke; font: italic 700 24px var(--font-heading) }
