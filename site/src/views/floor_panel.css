.floor-panel { overflow: hidden }
.toolbar, footer { display: flex; flex-wrap: wrap; align-items: center; gap: 0.4rem 0.5rem }
.toolbar { padding: 0.6rem 0.75rem 0 }
.toolbar > :last-child { margin-inline-start: auto }
footer { justify-content: space-between; min-height: 2.6rem; padding: 0 8rem 0.5rem 0.9rem; font-size: 0.8rem; color: var(--muted-foreground) }
footer p { margin: 0 }
.line { width: 1.3rem; border-top: 2px dotted var(--primary-text) }
.line.is-oversize { border-top: 2px solid var(--oversize) }
.model { display: grid; padding-block: 0.2rem; text-align: start }

.notice {
  display: flex;
  align-items: center;
  justify-content: space-between;
  gap: 1rem;
  padding: 0.5rem 0.9rem;
  border-top: 1px solid var(--border);
  background: light-dark(#fdf2d5, #352c17);
  font-size: 0.85rem;
}

/* A phone has room for the three tools' names, but not for their icons too. */
@media (width < 28rem) {
  .tools { flex-wrap: wrap }
  .tools button { padding-inline: 0.4rem }
  .tools :global(svg) { display: none }
}
