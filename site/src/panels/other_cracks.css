.other-cracks { display: grid; gap: 0.4rem; }
h3 label { font: inherit; }
form { display: flex; flex-direction: row; gap: 0.5rem; max-width: none; }
input { flex: 1; min-width: 0; }
ul { margin: 0; padding: 0; list-style: none; outline: none; }
ul:empty { display: none; }
li { display: flex; align-items: center; justify-content: space-between; margin: 0; border-bottom: 1px solid var(--rule); overflow-wrap: anywhere; }
