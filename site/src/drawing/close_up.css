.close-up { width: var(--close-up, 5rem); aspect-ratio: 1; height: auto; flex: none; stroke-linejoin: round; }
.stone { fill: var(--stone); stroke: var(--stone-line); stroke-width: 1.2; }
.void { fill: var(--crack); }
.shear { stroke: var(--crack); stroke-width: 3; }
.doubtful g { opacity: 0.3; }
text { fill: var(--foreground); font: 600 34px var(--font-heading); text-anchor: middle; }
