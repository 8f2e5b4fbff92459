label { margin-inline-end: 0.75rem }
.sheet { display: grid; grid-template-columns: repeat(auto-fill, minmax(min(21rem, 100%), 1fr)); gap: 1rem }

.end-label {
  padding: 1.1rem 1.3rem 1.2rem;
  border: 1px solid #cfc4ae;
  outline: 3px double #3a2f22;
  outline-offset: -0.55rem;
  background: #fffdf7;
  color: #241d14;
  overflow-wrap: anywhere;
  break-inside: avoid;
}

.end-label header { display: flex; align-items: center; justify-content: space-between; gap: 1rem }
.end-label b { flex: none; padding: 0 0.55rem; border: 2px solid; border-radius: 1rem }
.end-label header span { font-size: 0.65rem; letter-spacing: 0.09em; text-transform: uppercase }
.oversize { margin: 0.7rem 0 0; border-block: 3px solid; font: 700 1.9rem/1.3 var(--font-heading); letter-spacing: 0.08em; text-align: center }
h3 { margin-block: 0.7rem; padding-bottom: 0.7rem; border-bottom: 1px solid #cfc4ae; font-size: 2.7rem; line-height: 1.05; text-align: center }

ul { margin: 0; padding: 0 }
li { display: flex; align-items: baseline; gap: 0.5rem; margin: 0 }
.subject { flex: 1; font: 1.1rem/1.4 var(--font-heading) }
small { font: 0.72rem var(--font-sans); color: #6b6050; white-space: nowrap }
.apart-at { color: inherit; font-weight: 600 }

@media print {
  .sheet { grid-template-columns: 1fr 1fr; gap: 0.15in }
  .end-label { min-height: 2.2in; border-style: dashed; background: none }
}
