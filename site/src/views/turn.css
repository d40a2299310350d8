.round { container-type: inline-size; display: flex; flex-wrap: wrap; justify-content: space-between; align-items: center; color: var(--muted-foreground); font-size: 0.85rem; white-space: nowrap }
ol { display: flex; gap: 1rem; margin: 0; padding: 0; list-style: none }
li { position: relative; margin: 0; padding: 0.1rem 0.55rem; border: 1px solid var(--border); border-radius: 1rem; transition: 0.3s }
li + li::before { content: "›"; position: absolute; left: -0.7rem; color: var(--muted-foreground) }
li[aria-current="step"] { border-color: transparent; background: var(--site, #d9c7a6); color: #21150e }
#headline { margin: 0; font: 700 1.3rem/1.25 var(--font-heading) }

#shared, #caught-up, #holding { margin: 0; padding: 0.25rem 0.6rem; border-radius: 8px; font-size: 0.9rem; line-height: 1.4 }
#shared, #caught-up { background: var(--paper) }
#holding { background: var(--marked); color: #21150e }

/* This has room for its longest text, so that nothing jumps as the pointer moves. */
#advice { min-height: 3lh; margin: 0; font-size: 0.9rem; line-height: 1.4 }

/* Where the round's line has no room for the sites' titles, they go by their nicknames. */
@container (max-width: 22.75rem) {
  .epithet { display: none }
}
