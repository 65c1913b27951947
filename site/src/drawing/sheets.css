.controls { display: flex; flex-wrap: wrap; justify-content: center; gap: 0.25rem 1.5rem; }
.controls label { display: flex; align-items: center; gap: 0.5rem; margin: 0; font-size: inherit; font-weight: 400; }
.controls input[type="range"] { width: 9rem; min-height: 0; }

@media print { .controls { display: none; } }
