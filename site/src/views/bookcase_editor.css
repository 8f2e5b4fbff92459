.editor { display: grid; flex: none; gap: 0.7rem; padding: 1rem; border-color: var(--primary-text) }
.buttons { display: flex; gap: 0.3rem }
.buttons button { flex: 1 }
.sides { align-self: end; margin-bottom: 0.35rem }
label, p { font-size: 0.85rem }
p { margin: 0 0 0.3rem }
.openings { display: grid; grid-template-columns: repeat(6, minmax(0, 1fr)); gap: 0.3rem }
.openings > * { min-width: 0; padding-inline: 0; text-align: center }
