.help { width: min(56rem, 100vw - 1.5rem); max-width: none }
h2 { font: 700 1.6rem var(--font-heading); outline: none }
h3 { margin: 0.4rem 0 0.1rem; font-size: 1rem }
ul { display: grid; grid-template-columns: repeat(auto-fit, minmax(14rem, 1fr)); gap: 0.9rem 1.1rem; margin: 1rem 0; padding: 0; list-style: none }
.topics { grid-template-columns: repeat(auto-fit, minmax(min(20rem, 100%), 1fr)) }
li, li p { margin: 0; font-size: 0.85rem; line-height: 1.35 }
svg { display: block; width: 100%; height: 6rem; border-radius: 12px; background: var(--comb) }
footer { position: sticky; bottom: 0; width: fit-content; margin: 0.75rem 0 0 auto; padding: 0; border: 0 }
