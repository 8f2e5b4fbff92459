.year-bar {
  position: sticky;
  top: 0.5rem;
  z-index: 2;
  display: flex;
  flex-wrap: wrap;
  align-items: center;
  gap: 0.25rem 0.9rem;
  padding: 0.5rem 1rem 0.5rem 0.75rem;
}

button { border-radius: 50% }
input { flex: 1 1 7rem; width: auto; min-width: 0 }
.year { font: 600 1.6rem var(--font-heading); font-variant-numeric: lining-nums tabular-nums }

.totals { display: flex; gap: 0; margin: 0 auto; text-align: center }
.totals > div { position: relative; min-width: 6.4rem; padding-inline: 0.5rem }
.totals > div::before { position: absolute; left: -0.3em; bottom: 0; color: var(--muted-foreground) }
.totals > div:nth-child(2)::before { content: "+" }
.totals > div:nth-child(3)::before { content: "=" }
dt { font-size: 0.75rem; color: var(--muted-foreground) }
dd { margin: 0; font-weight: 600; font-variant-numeric: tabular-nums }
.is-short dd { color: var(--alarm) }
