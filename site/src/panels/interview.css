.progress { display: flex; align-items: center; gap: 0.75rem; font-size: 0.9rem; }
.progress progress { flex: 1; min-width: 0; }
.finished { display: grid; gap: 0.6rem; justify-items: start; }
.finished h2 { outline: none; }
