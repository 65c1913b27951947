#news { display: grid; gap: 0.5rem; outline: none; }
#news:not(:has(.alert)):has([role="status"]:empty), [role="status"]:empty { position: absolute; }

@media print { [role="status"] { display: none; } }
