.examples { display: grid; gap: 0.4rem; }
.examples div { display: grid; grid-template-columns: repeat(auto-fill, minmax(15rem, 1fr)); gap: 0.5rem; }

.examples button {
  display: grid;
  justify-content: start;
  gap: 0;
  padding: 0.5rem 0.75rem;
  border: 1px solid var(--rule);
  border-radius: var(--radius);
  text-align: start;
  white-space: normal;
}

.examples button:hover { border-color: var(--primary); background: var(--sheet); }
.examples b { font: 600 1.05rem var(--font-heading); }
.examples small { color: var(--muted-foreground); font-size: 0.82rem; }

.example-banner { display: flex; justify-content: space-between; align-items: center; gap: 0.75rem; font-size: 0.9rem; }
.example-banner .unsaved { display: block; }
.example-banner button { flex: none; }

@media print { .example-banner button { display: none; } }
