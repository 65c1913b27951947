.heading { display: flex; align-items: center; gap: 0.75rem; white-space: nowrap; }
.heading input { flex: 1; min-width: 0; }
.printed-name { display: none; flex: 1; min-width: 0; font-weight: 600; white-space: normal; overflow-wrap: anywhere; }
.alert { font-weight: 500; }

#gauges { display: grid; grid-template-columns: minmax(0, 1fr); gap: 0.25rem; }
.site, .purpose { padding-block: 0.2rem; line-height: 1.3; white-space: normal; overflow-wrap: anywhere; }
.site { display: grid; grid-template-columns: auto minmax(0, 1fr); gap: 0 0.6rem; }
.site b { font-weight: 600; }
.site span { grid-column: 2; color: var(--muted-foreground); }

.site i {
  grid-row: span 2;
  align-self: center;
  min-width: 1.6rem;
  border-radius: 4px;
  background: var(--gauge);
  color: #fff;
  font: 600 0.9rem/1.6rem var(--font-sans);
  text-align: center;
  print-color-adjust: exact;
}

#routine { break-inside: avoid; }
#routine ul { margin: 0.25rem 0 0; padding-left: 1.2rem; font-size: 0.93rem; }
.limits { font-size: 0.85rem; }

/* A field would cut a long name off. */
@media print {
  .heading input { display: none; }
  .printed-name { display: block; }
}
