main {
  display: grid;
  grid-template: auto minmax(0, 1fr) / minmax(0, 1fr) 25rem;
  gap: 0.75rem 1rem;
  height: 100dvh;
  min-height: 40rem;
  max-width: 96rem;
  margin: auto;
  padding: 0.75rem 1rem 1rem;
}

header { grid-column: 1 / -1; display: flex; align-items: center; gap: 0.5rem }
h1 { margin: 0 auto 0 0; font-size: 1.7rem }
.scene { overflow: hidden; border-radius: 18px }
