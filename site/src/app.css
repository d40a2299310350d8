main {
  display: grid;
  grid-template: auto minmax(0, 1fr) auto / minmax(0, 1fr) 25rem;
  gap: 0.75rem 1rem;
  height: 100dvh;
  min-height: 40rem;
  max-width: 96rem;
  margin: auto;
  padding: 0.75rem 1rem 1rem;
}

header { display: flex; flex-wrap: wrap; align-items: center; gap: 0.5rem }
h1 { margin: 0 auto 0 0; font-size: 1.7rem }
.scene { position: relative; overflow: hidden; border-radius: 18px }
aside { grid-area: 1 / 2 / 4; display: flex; flex-direction: column; gap: 0.6rem; overflow-y: auto }

section {
  display: grid;
  gap: 0.5rem;
  padding: 0.75rem 1rem;
  border: 1px solid var(--border);
  border-radius: 16px;
  background: var(--panel);
}

.chart { flex: 1 0 17rem; grid-template-rows: auto minmax(0, 1fr) auto; min-height: 0; max-height: 26rem; gap: 0.25rem }
.tools { display: flex; gap: 0.4rem }
.tools button { border: 1px solid var(--border); background: var(--panel); white-space: nowrap }
.tools button:hover:enabled { border-color: var(--primary) }

@media (max-height: 48rem) {
  aside { gap: 0.4rem }
  section { gap: 0.25rem; padding-block: 0.5rem }
}

/* In a narrow or upright window, the panels go below the scene. */
@media (max-width: 56rem), (orientation: portrait) {
  main { grid-template: none / minmax(0, 1fr); gap: 0.5rem; height: auto; min-height: 0; padding: 0.5rem }
  header { justify-content: center }
  aside { grid-area: auto; gap: 0.4rem }
  section { gap: 0.25rem; padding-block: 0.5rem }
  h1 { margin: 0 auto; font-size: 1.35rem }
  .tools { flex: 1 1 20rem; gap: 0.25rem }
  .tools button { flex: auto; gap: 0.25rem; padding-inline: 0.4rem; font-size: 0.8rem }
  .scene { width: 100%; max-height: 92dvh; aspect-ratio: 744 / 760 }
  .chart { flex: none; height: 20rem }
}

/* Above a phone's size, the turn and the head counts are in sight together with the whole scene. */
@media (min-width: 48rem) and (min-height: 37.5rem) {
  main { min-height: 0 }

  @media (max-width: 56rem) and (orientation: landscape) {
    main { grid-template: auto minmax(0, 1fr) auto / minmax(0, 1fr) 22rem; height: 100dvh }
    aside { grid-area: 1 / 2 / 4 }
    section { padding-inline: 0.6rem }
    .scene { max-height: none; aspect-ratio: auto }
  }

  /* The room that's left is for the panel at its fullest, so the scene never changes size. */
  @media (orientation: portrait) {
    aside { display: grid; grid-template-columns: minmax(0, 1fr) 19rem }
    aside > :nth-child(n + 3) { grid-column: 1 / -1 }
    section { align-content: start }
    .scene { max-height: calc(100dvh - 23rem) }
  }
}
