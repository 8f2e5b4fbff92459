.editor { display: grid; flex: none; gap: 0.7rem; padding: 1rem; border-color: var(--primary-text) }
.buttons { display: flex; gap: 0.3rem }
.buttons button { flex: 1 }
.sides { align-self: end; margin-bottom: 0.35rem }
label, p { font-size: 0.85rem }
p { flex: 1; margin: 0 }
.shelf-count { display: flex; align-items: center; gap: 0.3rem; margin-bottom: 0.4rem }
.openings { display: grid; grid-template-columns: repeat(7, minmax(0, 1fr)); gap: 0.3rem }
.openings > * { min-width: 0; padding-inline: 0; text-align: center }
