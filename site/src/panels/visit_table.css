#visits { display: grid; grid-template-columns: minmax(0, 1fr); gap: 0.25rem; }
#visits :global(:is(th, td):first-child) { width: 8.5rem; }

.when { display: flex; flex-wrap: wrap; align-items: center; gap: 0 0.5rem; padding-block: 0.2rem; white-space: normal; overflow-wrap: anywhere; }
.when b { flex-basis: 100%; font-weight: 600; white-space: nowrap; }
.buttons { display: flex; }

.figures {
  display: grid;
  grid-template-columns: repeat(auto-fill, minmax(5.5rem, 1fr));
  gap: 0.1rem 0.5rem;
  padding-block: 0.2rem;
  font-variant-numeric: tabular-nums;
  white-space: normal;
}

.figures b { font-weight: 600; }
.figures .several { grid-column: 1 / -1; }
.unread { color: var(--muted-foreground); }

@media print { .buttons { display: none; } }
