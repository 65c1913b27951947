#news { display: grid; grid-template-columns: minmax(0, 1fr); gap: 0.75rem; outline: none; }
[role="status"]:empty { position: absolute; }

@media print { [role="status"] { display: none; } }
