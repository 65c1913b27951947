.site { display: grid; grid-template-columns: auto minmax(0, 1fr); gap: 0 0.6rem; padding-block: 0.2rem; line-height: 1.3; white-space: normal; overflow-wrap: anywhere; }
.site b { font-weight: 600; }
.site span { grid-column: 2; color: var(--muted-foreground); }

.site i {
  grid-row: span 2;
  align-self: center;
  min-width: 1.6rem;
  border-radius: 4px;
  background: var(--gauge);
  color: #fff;
  font: 600 0.9rem/1.6rem var(--font-sans);
  text-align: center;
  print-color-adjust: exact;
}
