@import "stet/look";

@palette { color: #24604f; gray: warm }

:root {
  --font-heading: "Iowan Old Style", "Palatino Linotype", Palatino, Georgia, "Liberation Serif", serif;
  --radius: 0.5rem;
  --paper: light-dark(#f5f0e6, #171512);
  --alarm: light-dark(#bf2a1d, #ff8070);
  --oversize: light-dark(#8a3580, #dd9ad3);
  --wood: light-dark(#5c4330, #97785a);
  --backboard: light-dark(#f1e7d3, #2b251e);
}

html, body { background: var(--paper) }
h1, h2, h3 { margin: 0; font-family: var(--font-heading); letter-spacing: 0 }
h3 { font-size: 1.15rem }

.app { max-width: 100rem; margin-inline: auto; padding: 0 1.25rem 2rem; outline: none }

.top-bar {
  display: flex;
  flex-wrap: wrap;
  align-items: center;
  gap: 0 1rem;
  padding-block: 0.5rem;
  border-bottom: 1px solid var(--border);
}

.masthead, .plan-buttons { display: flex; flex: 1 1 0; align-items: center; gap: 0.25rem }
.masthead { gap: 0.6rem; min-width: 0 }
.masthead > svg { flex: none; width: 1.9rem; height: 1.9rem; color: var(--primary-text) }
.masthead hgroup { display: block; min-width: 0 }
.masthead h1 { font-size: 1.15rem; line-height: 1.1 }
.masthead p { margin: 0; overflow: hidden; font-size: 0.8rem; text-overflow: ellipsis; white-space: nowrap }
.plan-buttons { justify-content: end }

.top-bar [role="tablist"] { align-self: end; width: auto; margin-bottom: -0.5rem; border: 0; box-shadow: none }
main > [role="tabpanel"] { display: block; margin: 0; padding: 0 }

.screen-header { display: flex; flex-wrap: wrap; align-items: center; justify-content: space-between; gap: 0 1rem }
.screen-header > .row { --gap: 0.4rem; margin-block: 0.5rem }
.screen-header button:not(.primary) { border: 1px solid var(--border); background: var(--card) }
.screen-title { display: flex; flex-wrap: wrap; align-items: baseline; gap: 0.1rem 1rem; margin-block: 0.9rem 0.75rem }
.screen-title h2 { font-size: 1.75rem; line-height: 1.15; overflow-wrap: anywhere }
.screen-title p { margin: 0 }

.panel {
  border: 1px solid var(--border);
  border-radius: 0.7rem;
  background: var(--card);
  box-shadow: 0 1px 3px #3a2a1012;
}

.panel-header { display: flex; align-items: center; justify-content: space-between; gap: 0.5rem }

.fields { display: grid; grid-auto-columns: minmax(0, 1fr); grid-auto-flow: column; align-items: start; gap: 0.75rem }
.apart { margin-inline-end: auto }

.key { display: flex; flex-wrap: wrap; gap: 0.2rem 0.8rem; margin: 0; padding: 0; font-size: 0.8rem; color: var(--muted-foreground) }
.key li { display: flex; align-items: center; gap: 0.3rem; margin: 0 }
.swatch { display: inline-block; flex: none; width: 0.75rem; height: 0.75rem; border-radius: 2px; print-color-adjust: exact }

@media (width < 44rem) {
  .app { padding-inline: 0.6rem }
  .plan-buttons { flex: none }
  .top-bar [role="tablist"] { order: 1; width: 100% }
  .screen-title h2 { font-size: 1.4rem }
}

@media (prefers-reduced-motion: reduce) {
  * { transition: none !important; animation: none !important }
}

@media print {
  html, body { background: none }
  .app { padding: 0 }
  .no-print { display: none !important }
  .panel { border: 0; box-shadow: none }
}
