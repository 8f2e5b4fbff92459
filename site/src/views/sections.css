.sections { display: flex; flex-direction: column; gap: 0.6rem; min-height: 16rem; padding: 1rem }
ol { margin: 0 -0.4rem; padding: 0; list-style: none; overflow-y: auto }
li { margin: 0 }

.section {
  display: grid;
  grid-template-columns: 3.4rem minmax(0, 1.4fr) minmax(0, 1fr) minmax(2.6rem, auto);
  align-items: center;
  gap: 0.5rem;
  width: 100%;
  min-height: 1.85rem;
  padding: 0 0.4rem;
  border-radius: 0.35rem;
  font-size: 0.85rem;
  text-align: start;
}

.section:hover { background: var(--accent) }
.call, .name { overflow: hidden; text-overflow: ellipsis; white-space: nowrap }
.call { font-size: 0.75rem; color: var(--muted-foreground) }
.runs-out { font-weight: 600; font-variant-numeric: tabular-nums; text-align: end }
.is-out .runs-out, .is-out .name { color: var(--alarm) }

.track { position: relative; height: 0.65rem; border-radius: 2px; background: var(--muted) }
.bar, .spent { position: absolute; inset: 0 auto 0 0; transition: width 0.3s }
.bar { border-radius: 2px }
.spent {
  inset-block: -0.6rem;
  border-right: 1px solid var(--muted-foreground);
  background: color-mix(in srgb, var(--card) 65%, transparent);
}

.settings {
  display: grid;
  grid-template-columns: auto 1fr;
  align-items: center;
  gap: 0.5rem 1rem;
  margin-top: auto;
  padding-top: 0.75rem;
  border-top: 1px solid var(--border);
}

.settings > label, .settings > span { font-size: 0.85rem; font-weight: 500 }
.segmented { width: 100% }
.segmented button { flex: 1 }
.limit { display: flex; align-items: center; gap: 0.5rem }
.limit input { flex: 1; min-width: 0 }
output { width: 2.6rem; font-weight: 600; text-align: end }
