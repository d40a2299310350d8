main {
  display: grid;
  grid-template: auto minmax(0, 1fr) / minmax(0, 1fr) 25rem;
  gap: 0.75rem 1rem;
  height: 100dvh;
  min-height: 40rem;
  max-width: 96rem;
  margin: auto;
  padding: 0.75rem 1rem 1rem;
}

header { grid-column: 1 / -1; display: flex; align-items: center; gap: 0.5rem }
h1 { margin: 0 auto 0 0; font-size: 1.7rem }
.scene { overflow: hidden; border-radius: 18px }
aside { display: flex; flex-direction: column; gap: 0.6rem; overflow-y: auto }

section {
  display: grid;
  gap: 0.5rem;
  padding: 0.75rem 1rem;
  border: 1px solid var(--border);
  border-radius: 16px;
  background: var(--panel);
}

.chart { flex: 1 0 14rem; grid-template-rows: auto minmax(0, 1fr) auto; min-height: 0; max-height: 23rem; gap: 0.25rem }
.tools { display: flex; gap: 0.4rem }
.tools button { border: 1px solid var(--border); background: var(--panel); white-space: nowrap }
.tools button:hover:enabled { border-color: var(--primary) }
