.unasked { --face: #fffdf7; --edge: #5b4c35; --figure: var(--ink); }
.unseen { --face: #cfd4dc; --edge: #4a5468; --figure: #3a4252; }
.closed { --face: var(--ink); --edge: #fffdf7; --figure: #fff; }
.cracked, .explained { --face: var(--crack); --edge: #fffdf7; --figure: #fff; }
.unexplained { --face: var(--stray); --edge: #fffdf7; --figure: #fff; }
.missing { --face: var(--missing); --edge: #fffdf7; --figure: #fff; }

.marker { cursor: pointer; outline: none; }
.disc { fill: var(--face); stroke: var(--edge); stroke-width: 2.5; }
.unseen .disc { stroke-width: 4; stroke-dasharray: 6 8; }
.marker text { fill: var(--figure); font: 600 26px var(--font-sans); text-anchor: middle; }

.halo { fill: transparent; }
.marker:hover .halo { fill: #f2b63255; }
.marker:focus-visible .halo { stroke: var(--primary); stroke-width: 6; }
.marker.current .halo { fill: var(--gold); animation: beckon 0.6s ease-in-out 4 alternate; }

@keyframes beckon { to { fill-opacity: 0.45; } }
@media (prefers-reduced-motion: reduce) { .marker.current .halo { animation: none; } }

.wedge { fill: var(--face); stroke: var(--face); stroke-width: 0.05; }
.slip { fill: none; stroke: var(--face); stroke-width: 0.045; }

.legend { display: flex; flex-wrap: wrap; justify-content: center; gap: 0.15rem 1rem; margin: 0; padding: 0; list-style: none; }
.legend li { display: flex; align-items: center; gap: 0.35rem; margin: 0; }
.legend i { width: 0.85rem; height: 0.85rem; border: 1.5px solid var(--edge); border-radius: 50%; background: var(--face); print-color-adjust: exact; }
.legend .unseen i { border-style: dashed; }

@media screen and (max-width: 52rem) { .marker > * { scale: 1.35; } }
