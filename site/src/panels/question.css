.question { display: grid; gap: 0.35rem; }
h3 { margin: 0.75rem 0 0.35rem; font: 600 1.05rem var(--font-sans); outline: none; }
.earlier { font-weight: 500; }

.choices { display: grid; grid-template-columns: repeat(auto-fill, minmax(6.2rem, 1fr)); gap: 0.5rem; }

.choice {
  display: flex;
  flex-direction: column;
  align-items: center;
  justify-content: flex-start;
  min-height: 8.4rem;
  padding: 0.35rem 0.4rem 0.5rem;
  border: 1px solid var(--rule);
  border-radius: var(--radius);
  background: var(--sheet);
  font-size: 0.9rem;
  line-height: 1.2;
  text-align: center;
  white-space: normal;
  transition: border-color 0.15s, box-shadow 0.15s;
}

.choice:hover { border-color: var(--primary); box-shadow: 0 2px 8px #0002; }

@media (max-width: 52rem) {
  .question { --close-up: 3.4rem; }
  .question .muted { font-size: 0.9rem; line-height: 1.3; }
  h3 { margin-block: 0.2rem 0; }
  .choice { min-height: 0; font-size: 0.85rem; }
}
