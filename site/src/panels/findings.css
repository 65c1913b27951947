.conclusion { display: grid; gap: 0.4rem; }
.confirmation { padding-left: 0.75rem; border-left: 3px solid var(--gauge); font-weight: 500; }
.aside { padding-left: 0.75rem; border-left: 3px solid var(--gold); }
