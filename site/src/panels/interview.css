.progress { display: flex; align-items: center; gap: 0.75rem; font-size: 0.9rem; }
.progress progress { flex: 1; min-width: 0; }
.finished { display: grid; gap: 0.6rem; justify-items: start; }
.finished h2 { outline: none; }

.so-far {
  display: flex;
  flex-wrap: wrap;
  align-items: center;
  justify-content: space-between;
  gap: 0.5rem 1rem;
  padding: 0.75rem 1rem;
  border: 1px solid var(--rule);
  border-radius: var(--radius);
  background: var(--sheet);
}

.so-far div { flex: 1 1 14rem; }
#so-far { font: 600 1.25rem/1.25 var(--font-heading); }
