.comparison { display: grid; grid-template-columns: minmax(0, 1fr); gap: 0.4rem; }
button { height: auto; min-height: 0; text-align: start; white-space: normal; }
button[aria-pressed="true"] { background: none; color: var(--foreground); font-weight: 700; text-decoration: none; }
.comparison :global(tr:has([aria-pressed="true"])) { --row-background: color-mix(in srgb, var(--gold) 22%, var(--sheet)); }
