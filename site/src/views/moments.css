/* The buttons come before the words, so that they stay under a finger as the words change. */
.moments { display: flex; flex-wrap: wrap; align-items: center; gap: 0 0.9rem }
.steps { display: flex; gap: 0.4rem }
button { gap: 0.2rem; border: 1px solid var(--border); background: var(--panel); white-space: nowrap }
button:hover:enabled { border-color: var(--primary) }
p { flex: 1 1 17rem; margin: 0; padding-top: 0.2rem; font-size: 0.85rem; line-height: 1.25 }
b { display: block }
#cause { color: var(--muted-foreground) }
#uncopied { flex-basis: 100%; min-width: 0; font-size: 0.85rem }
#link { overflow-wrap: anywhere; user-select: all }

@media (max-width: 56rem), (orientation: portrait) {
  .steps { flex: 1 1 20rem; gap: 0.25rem }
  button { flex: auto; gap: 0.1rem; padding-inline: 0.25rem; font-size: 0.8rem; touch-action: manipulation }
  p { font-size: 0.78rem; text-align: center }
  b { display: inline }
}

@media (max-width: 23rem) {
  button { font-size: 0.75rem }
}
