.reasons {
  margin: 0 0.8rem 0.6rem;
  padding-inline-start: 0.5rem;
  border-inline-start: 4px solid var(--cherry);
  font-size: 0.9rem;
}

h3 { color: var(--cherry); font: 700 1rem var(--font-sans) }
p + p { margin-top: 0.3rem }
