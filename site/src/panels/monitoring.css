#gauges { display: grid; grid-template-columns: minmax(0, 1fr); gap: 0.25rem; }
.purpose { padding-block: 0.2rem; line-height: 1.3; white-space: normal; overflow-wrap: anywhere; }

#routine { break-inside: avoid; }
#routine ul { margin: 0.25rem 0 0; padding-left: 1.2rem; font-size: 0.93rem; }
.limits { font-size: 0.85rem; }
