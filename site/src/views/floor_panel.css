.floor-panel { overflow: hidden }
.toolbar, footer { display: flex; flex-wrap: wrap; align-items: center; gap: 0.4rem 0.5rem }
.toolbar { padding: 0.6rem 0.75rem 0 }
.toolbar > :last-child { margin-inline-start: auto }
footer { justify-content: space-between; min-height: 2.6rem; padding: 0 8rem 0.5rem 0.9rem; font-size: 0.8rem; color: var(--muted-foreground) }
footer p { margin: 0 }
.model { display: grid; padding-block: 0.2rem; text-align: start }
