/* It lies over the branch, since a phone has no room for another row above the head counts. */
.matchup { position: absolute; inset: 0.6rem 0.6rem auto; display: flex; justify-content: space-between; align-items: center; gap: 0.25rem; pointer-events: none }
p { margin: 0; padding: 0.4rem 0.7rem; border-radius: var(--radius); background: var(--panel); font-size: 0.9rem; line-height: 1.25 }
button { flex: none; border: 1px solid var(--border); background: var(--panel); white-space: nowrap; pointer-events: auto }
button:hover:enabled { border-color: var(--primary) }
button:disabled { opacity: 1; color: color-mix(in srgb, currentColor 45%, var(--panel)) }

@media (max-width: 56rem), (orientation: portrait) {
  .matchup { inset: 2px 5px auto }
  p { padding: 0.3rem 0.4rem; font-size: 0.75rem }
  button { min-height: 1.85rem; padding: 0 0.4rem; font-size: 0.75rem; touch-action: manipulation }
}
