.edging { stroke: #fff; stroke-width: 0.1; }
.wire { stroke: var(--gauge); stroke-width: 0.05; }
circle { fill: var(--gauge); stroke: #fff; stroke-width: 0.025; }
rect { fill: var(--gauge); stroke: #fff; stroke-width: 2.5; }
text { fill: #fff; font: 600 26px var(--font-sans); text-anchor: middle; }

@media screen and (max-width: 52rem) { .tag > * { scale: 1.3; } }
