.chart { width: 100%; overflow: visible; }
.swatch { display: inline; width: 1.25rem; margin-right: 0.4rem; }
text { fill: var(--muted-foreground); font: 11px var(--font-sans); }
.grid { stroke: var(--rule); }
.zero { stroke: var(--muted-foreground); stroke-width: 0.5; }

/* The dashes tell the lines apart on paper. */
.trace { color: var(--arrow); }
.trace[data-channel="1"] { color: var(--crack); stroke-dasharray: 5 2; }
.trace[data-channel="2"] { color: var(--missing); stroke-dasharray: 1.5 2; }
.trace[data-channel="3"] { color: var(--stray); stroke-dasharray: 6 2 1.5 2; }
.trace path { fill: none; stroke: currentColor; stroke-width: 1.5; }
.trace circle { fill: currentColor; }
