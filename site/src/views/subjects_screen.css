.subject { display: inline-flex; align-items: center; gap: 0.5rem; font-weight: 600; text-align: start }
.subject :global(svg) { width: 0.8rem; height: 0.8rem; color: var(--muted-foreground) }
.is-first { color: var(--alarm) }
.schedule { background: var(--background); padding: 0.5rem 1.25rem }

/* At full size, the last columns would fall off an upright sheet. */
@media print {
  .schedule { padding: 0; background: none; zoom: 0.72 }
}
