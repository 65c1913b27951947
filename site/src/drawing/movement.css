.opening { fill: var(--gold); stroke: var(--gold); stroke-width: 0.06; }
.opening.explained { fill: var(--crack); stroke: var(--crack); }
.ghost-line { fill: none; stroke: #8892a6; stroke-width: 0.03; stroke-dasharray: 0.12 0.1; }
.thrust { fill: none; stroke: #1c56b8; stroke-width: 0.05; }
.arrow { fill: none; stroke: var(--arrow); stroke-width: 0.13; }
