/* Lengths here are in metres, like the drawing. */
.elevation {
  display: block;
  width: 100%;
  overflow: visible;
  max-height: var(--drawing-height, none);
  stroke-linejoin: round;
  stroke-linecap: round;
}

.stone, .wall { stroke: var(--stone-line); stroke-width: 0.022; }
.stone { fill: var(--stone); }
.wall { fill: url(#ashlar); }
.wall-stone { fill: var(--wall); }
.weathered, .shaft { fill: var(--stone-line); opacity: 0.08; }
.shaft { opacity: 0.16; }
.course, .moulding { fill: none; stroke: var(--stone-line); stroke-width: 0.016; opacity: 0.35; }
.moulding { stroke-width: 0.1; stroke-linecap: butt; opacity: 0.18; }
.recess { fill: color-mix(in srgb, var(--stone-line) 55%, var(--wall)); }

.soil { fill: var(--soil); }
.hatch { stroke: var(--stone-line); stroke-width: 0.012; opacity: 0.3; }

.aisle { fill: var(--aisle); }
.reveal { fill: #000; opacity: 0.22; }
.glazing { fill: url(#glass); stroke: #1d2230; stroke-width: 0.035; }
.blue { fill: #4c7fc0; }
.gold, .green { fill: #e9c46a; stroke: #1d2230; stroke-width: 0.018; }
.green { fill: #7fb7b0; }
.daylight { fill: #ffe9b0; opacity: 0.1; }
.mason { fill: #171b26; }
.limbs { fill: none; stroke: #171b26; stroke-width: 0.11; }

/* The rubble behind the arch, which shows when the arch drops away from the wall. */
.backing { fill: none; stroke: color-mix(in srgb, var(--stone-line) 55%, var(--wall)); stroke-width: 0.9; }
