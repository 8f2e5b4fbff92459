svg { display: block; width: 100%; margin-inline: auto; background: var(--card); user-select: none }
.walls { fill: light-dark(#fbf7ee, #201d19); stroke: light-dark(#4a443b, #8a8174); stroke-width: 0.3 }
.grout { fill: none; stroke: light-dark(#e9e0cd, #302b24); stroke-width: 0.07 }
.book-gaps { stroke: #0004; stroke-width: 0.035 }

/* The zoom buttons sit under the room, in the panel's footer, so that they cover no bookcase. */
.frame { margin-bottom: -2.6rem; padding-bottom: 2.6rem }

.tracing-paper { fill: transparent; cursor: crosshair }
.ink { fill: none; stroke: var(--primary-text); stroke-width: 0.3; stroke-linecap: round; stroke-linejoin: round; opacity: 0.7 }
.ink.is-oversize { stroke: var(--oversize) }
