.route { color: var(--primary-text); fill: currentColor; opacity: 0.8 }
polyline { fill: none; stroke: currentColor; stroke-width: 0.13; stroke-linecap: round; stroke-dasharray: 0.01 0.24 }
.is-oversize { color: var(--oversize) }
.is-oversize polyline { stroke-dasharray: none; stroke-linejoin: round }
.is-blocked { color: var(--alarm) }

.sign { pointer-events: none }
.sign rect { fill: var(--card); stroke-width: 0.14 }
.sign text { fill: var(--foreground); font-size: 0.64px; font-weight: 700; text-anchor: middle }
