.elevations { --shadowed: light-dark(#dfd0b3, #1b1713); display: grid; grid-template-columns: minmax(0, 1fr); gap: 0.9rem; padding: 1rem }
header { display: flex; flex-wrap: wrap; align-items: center; justify-content: space-between; gap: 0.25rem 1rem }
.patterns { position: absolute; width: 0; height: 0 }

.faces { display: flex; flex-wrap: wrap; align-items: end; gap: 0.25rem 0.9rem }
figure { max-width: 100%; margin: 0 }
figure svg { display: block; width: 100% }

/* A large floor has thousands of shelves, so only the drawings that are in view are laid out. */
.drawing { content-visibility: auto }

figcaption { height: 2.5em; margin-top: 0.25rem; overflow: hidden; font-size: 0.78rem; line-height: 1.25; color: var(--muted-foreground) }
figcaption b { color: var(--foreground) }

.frame { fill: var(--wood) }
.opening, .spine-tops { fill: var(--backboard) }
.past-limit { fill: var(--shadowed); background: var(--shadowed) }
.spine-gaps { stroke: #0005; stroke-width: 0.3 }
.spine-bands { stroke: #fff8; stroke-width: 0.45 }
.hatching { stroke: var(--wood); stroke-width: 0.35 }
.swatch { outline: 1px solid var(--border) }
.too-low { background: repeating-linear-gradient(135deg, var(--wood) 0 1px, var(--backboard) 1px 4px) }
.shelf:hover { opacity: 0.8 }

.overflow, .overflow ul, .overflow strong { display: flex; flex-wrap: wrap; align-items: center; gap: 0.2rem 0.9rem; margin: 0; padding: 0 }
.overflow { padding: 0.6rem 0.8rem; border-radius: 0.5rem; background: color-mix(in srgb, var(--alarm) 9%, transparent); font-size: 0.85rem }
.overflow strong { gap: 0.4rem; color: var(--alarm) }
.overflow li { margin: 0; list-style: none }
