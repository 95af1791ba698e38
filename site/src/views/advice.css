.advice { display: grid; gap: 0.35rem; margin-top: 0.7rem; outline: none }

h3 { font: 700 1rem var(--font-sans) }

.errand {
  display: grid;
  grid-template-columns: minmax(0, 1fr) auto;
  align-items: center;
  gap: 0.5rem;
  padding: 0.2rem 0.5rem 0.2rem 0.7rem;
  border: 1px solid var(--ink);
  border-radius: var(--radius);
  background: var(--straw);
  font-size: 0.9rem;
  line-height: 1.25;
  text-align: start;
}

.errand b { display: block; font-size: 1rem }
