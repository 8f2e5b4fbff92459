.carcass, .upright { fill: var(--wood) }
.boards { fill: var(--backboard) }
.off-route .boards { fill: light-dark(#b9ae9c, #554c40) }
.room { opacity: 0.2 }
.plate circle { fill: #fffaf0; stroke: var(--wood); stroke-width: 0.1 }
.plate text { fill: #3a2a1c; font-size: 0.66px; font-weight: 700; text-anchor: middle }

.bookcase[tabindex] { cursor: grab; outline: none }
.bookcase[tabindex]:active { cursor: grabbing }
.halo { fill: transparent; stroke-width: 0.14 }
.bookcase[tabindex]:hover .halo { stroke: var(--input) }
.bookcase[tabindex]:is([aria-pressed="true"], :focus-visible) .halo {
  fill: color-mix(in srgb, currentColor 18%, transparent);
  stroke: currentColor;
}

.bookcase { color: var(--primary-text) }
.is-refused { color: var(--alarm); opacity: 0.7 }
