h2 { margin: 0; font: 700 1.5rem var(--font-heading) }
fieldset small { display: block; color: var(--muted-foreground) }
