.heading { display: flex; align-items: center; gap: 0.75rem; white-space: nowrap; }
.heading input { flex: 1; min-width: 0; }
.printed-name { display: none; flex: 1; min-width: 0; font-weight: 600; white-space: normal; overflow-wrap: anywhere; }

/* A field would cut a long name off. */
@media print {
  .heading input { display: none; }
  .printed-name { display: block; }
}
