h2 { margin: 0; font: 700 1.5rem var(--font-heading) }
p { margin-top: 0.4rem }
#rivals { display: grid; gap: 0.4rem }
#rivals button { flex-wrap: wrap; justify-content: space-between; gap: 0 0.5rem; height: auto; padding: 0.5rem 0.75rem; border: 1px solid var(--border); background: var(--panel); color: inherit; text-align: start; white-space: normal }
#rivals button:hover { border-color: var(--primary) }
#rivals button[aria-pressed="true"] { border-color: var(--site-text) }
span { color: var(--site-text); font-size: 0.8rem }
small { flex-basis: 100%; color: var(--muted-foreground); font-weight: 400 }
