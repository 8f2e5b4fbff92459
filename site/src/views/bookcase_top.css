.carcass, .upright { fill: var(--wood) }
.boards { fill: var(--backboard) }
.off-route .boards { fill: light-dark(#b9ae9c, #554c40) }
.room { opacity: 0.2 }
.books, .texture { transition: width 0.3s, fill 0.3s }
.plate circle { fill: #fffaf0; stroke: var(--wood); stroke-width: 0.1 }
.plate text { fill: #3a2a1c; font-size: 0.66px; font-weight: 700; text-anchor: middle }
