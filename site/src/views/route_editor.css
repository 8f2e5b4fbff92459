.editor { display: grid; flex: none; gap: 0.6rem; padding: 1rem; border-color: var(--primary-text); font-size: 0.85rem }
p { margin: 0 }
.stops { display: grid; grid-template-columns: repeat(auto-fill, minmax(5rem, 1fr)); gap: 0.25rem; min-height: 0 }
.stops :global(li) { gap: 0; min-height: 0; padding: 0.1rem 0; border: 0; border-radius: 0.35rem; background: var(--muted) }
.stops :global(button) { flex: none; width: 1.5rem; min-width: 0; height: 1.5rem; min-height: 0; margin: 0; padding: 0 }
.stops :global(button:not(.drop)) { padding: 0.2rem 0.375rem; opacity: 0.6 }
.stop { flex: 1 }
.drop { display: grid; place-items: center; color: var(--muted-foreground) }
.missing { display: flex; flex-wrap: wrap; align-items: center; gap: 0.3rem }
