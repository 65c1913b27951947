.visit { display: grid; grid-template-columns: minmax(0, 1fr); gap: 0.6rem; max-width: none; }
.visit h2 { outline: none; }
.visit footer { margin: 0; }
#problem { overflow-wrap: anywhere; }

.gauge-fields {
  display: grid;
  grid-template-columns: repeat(auto-fit, minmax(min(15rem, 100%), 1fr));
  align-items: center;
  gap: 0.25rem 1rem;
  padding-top: 0.6rem;
  border-top: 1px solid var(--rule);
  font-size: 0.93rem;
}

.fields { display: grid; grid-template-columns: repeat(2, minmax(0, 1fr)); align-items: end; gap: 0.4rem 0.75rem; }
.fields label { gap: 0.15rem; margin: 0; font-size: 0.85rem; font-weight: 400; }
.fields label:only-of-type { grid-column: span 2; }
.fields input { width: 100%; min-width: 0; }
.fields input.starting { border-style: dashed; color: var(--muted-foreground); font-style: italic; }
.last-read { grid-column: span 2; display: flex; flex-wrap: wrap; align-items: center; justify-content: space-between; gap: 0.25rem 0.5rem; font-size: 0.85rem; }

@media print { .visit { display: none; } }
