#record { display: grid; gap: 0.6rem; }
#record h2 { break-after: avoid; }
.cards { display: grid; grid-template-columns: repeat(auto-fill, minmax(min(17rem, 100%), 1fr)); gap: 0.75rem; }

article {
  display: flex;
  flex-direction: column;
  gap: 0.25rem;
  padding: 0.6rem 0.75rem;
  border: 1px solid var(--rule);
  border-radius: var(--radius);
  background: var(--sheet);
  font-size: 0.93rem;
  break-inside: avoid;
}

article > :global(.chart) { margin-top: auto; }
.dates { font-size: 0.85rem; }
.change { font-weight: 600; }
